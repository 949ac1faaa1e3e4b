{"list":{"tasks":[[1,{"title":"Get a key","estimate":30,"needs":[],"is_done":true}],[2,{"title":"Ship \"café\"","estimate":960,"due":"2027-01-06","needs":[1],"is_done":false}],[3,{"title":"Renew","estimate":60,"hidden_until":"2027-01-09","needs":[2],"is_done":false}]],"last_number":4},"steps":[{"summary":"Added #1 Get a key","added":[1],"replaced":[]},{"summary":"Added #2 Ship \"café\"","added":[2],"replaced":[]},{"summary":"Added #3 Renew","added":[3],"replaced":[]},{"summary":"Added #4 Slip","added":[4],"replaced":[]},{"summary":"Deleted #4 Slip","added":[],"replaced":[[4,{"title":"Slip","estimate":60,"needs":[],"is_done":false}]]},{"summary":"Finished #1 Get a key","added":[],"replaced":[[1,{"title":"Get a key","estimate":30,"needs":[],"is_done":false}]]}],"known":[[1,{"is_blocked":false,"is_hidden":false,"is_urgent":false,"is_doomed":false}],[2,{"is_blocked":true,"is_hidden":false,"is_urgent":false,"is_doomed":true}],[3,{"is_blocked":true,"is_hidden":true,"is_urgent":false,"is_doomed":false}]]}
