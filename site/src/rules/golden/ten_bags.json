{"hides":[[1,{"source":"Savar lot 1","shade":"tan","grade":"a","stretch":90,"outline":[[0,0],[2000,0],[2000,1000],[0,1000]],"marks":[],"is_put_away":false}],[2,{"source":"","shade":"natural","grade":"a","stretch":90,"outline":[[0,0],[2000,0],[2000,1000],[0,1000]],"marks":[],"is_put_away":false}]],"styles":[{"id":1,"name":"Wallet","look":"pouch","parts":[{"id":1,"name":"Panel","shape":"rectangle","length":200,"width":100,"margin":10,"grade":"a","stretch":"either","is_visible":true,"count":1}]}],"order":{"number":1,"customer":"","quantities":[[1,11]]},"pieces":[[1,{"part":{"id":1,"name":"Panel","shape":"rectangle","length":200,"width":100,"margin":10,"grade":"a","stretch":"either","is_visible":true,"count":1},"hide":1,"pose":{"at":{"x":200,"y":200},"angle":0}}],[2,{"part":{"id":1,"name":"Panel","shape":"rectangle","length":200,"width":100,"margin":10,"grade":"a","stretch":"either","is_visible":true,"count":1},"hide":1,"pose":{"at":{"x":500,"y":200},"angle":0}}],[3,{"part":{"id":1,"name":"Panel","shape":"rectangle","length":200,"width":100,"margin":10,"grade":"a","stretch":"either","is_visible":true,"count":1},"hide":1,"pose":{"at":{"x":800,"y":200},"angle":0}}],[4,{"part":{"id":1,"name":"Panel","shape":"rectangle","length":200,"width":100,"margin":10,"grade":"a","stretch":"either","is_visible":true,"count":1},"hide":1,"pose":{"at":{"x":1100,"y":200},"angle":0}}],[5,{"part":{"id":1,"name":"Panel","shape":"rectangle","length":200,"width":100,"margin":10,"grade":"a","stretch":"either","is_visible":true,"count":1},"hide":1,"pose":{"at":{"x":1400,"y":200},"angle":0}}],[6,{"part":{"id":1,"name":"Panel","shape":"rectangle","length":200,"width":100,"margin":10,"grade":"a","stretch":"either","is_visible":true,"count":1},"hide":1,"pose":{"at":{"x":200,"y":400},"angle":0}}],[7,{"part":{"id":1,"name":"Panel","shape":"rectangle","length":200,"width":100,"margin":10,"grade":"a","stretch":"either","is_visible":true,"count":1},"hide":1,"pose":{"at":{"x":500,"y":400},"angle":0}}],[8,{"part":{"id":1,"name":"Panel","shape":"rectangle","length":200,"width":100,"margin":10,"grade":"a","stretch":"either","is_visible":true,"count":1},"hide":1,"pose":{"at":{"x":800,"y":400},"angle":0}}],[9,{"part":{"id":1,"name":"Panel","shape":"rectangle","length":200,"width":100,"margin":10,"grade":"a","stretch":"either","is_visible":true,"count":1},"hide":1,"pose":{"at":{"x":1100,"y":400},"angle":0}}],[10,{"part":{"id":1,"name":"Panel","shape":"rectangle","length":200,"width":100,"margin":10,"grade":"a","stretch":"either","is_visible":true,"count":1},"hide":2,"pose":{"at":{"x":1400,"y":400},"angle":0}}],[11,{"part":{"id":1,"name":"Panel","shape":"rectangle","length":200,"width":100,"margin":10,"grade":"a","stretch":"either","is_visible":true,"count":1},"hide":2,"pose":{"at":{"x":200,"y":800},"angle":0}}]],"cut_for":[[1,0],[2,1],[3,2],[4,3],[5,4],[6,5],[7,6],[8,7],[9,8],[10,9]],"finished":[{"bag":{"style":{"id":1,"name":"Wallet","look":"pouch","parts":[{"id":1,"name":"Panel","shape":"rectangle","length":200,"width":100,"margin":10,"grade":"a","stretch":"either","is_visible":true,"count":1}]},"pieces":[{"id":1,"piece":{"part":{"id":1,"name":"Panel","shape":"rectangle","length":200,"width":100,"margin":10,"grade":"a","stretch":"either","is_visible":true,"count":1},"hide":1,"pose":{"at":{"x":200,"y":200},"angle":0}},"shade":"tan"}]},"number":1,"order":1,"customer":"","date":"2027-01-08"},{"bag":{"style":{"id":1,"name":"Wallet","look":"pouch","parts":[{"id":1,"name":"Panel","shape":"rectangle","length":200,"width":100,"margin":10,"grade":"a","stretch":"either","is_visible":true,"count":1}]},"pieces":[{"id":2,"piece":{"part":{"id":1,"name":"Panel","shape":"rectangle","length":200,"width":100,"margin":10,"grade":"a","stretch":"either","is_visible":true,"count":1},"hide":1,"pose":{"at":{"x":500,"y":200},"angle":0}},"shade":"tan"}]},"number":2,"order":1,"customer":"","date":"2027-01-08"},{"bag":{"style":{"id":1,"name":"Wallet","look":"pouch","parts":[{"id":1,"name":"Panel","shape":"rectangle","length":200,"width":100,"margin":10,"grade":"a","stretch":"either","is_visible":true,"count":1}]},"pieces":[{"id":3,"piece":{"part":{"id":1,"name":"Panel","shape":"rectangle","length":200,"width":100,"margin":10,"grade":"a","stretch":"either","is_visible":true,"count":1},"hide":1,"pose":{"at":{"x":800,"y":200},"angle":0}},"shade":"tan"}]},"number":3,"order":1,"customer":"","date":"2027-01-08"},{"bag":{"style":{"id":1,"name":"Wallet","look":"pouch","parts":[{"id":1,"name":"Panel","shape":"rectangle","length":200,"width":100,"margin":10,"grade":"a","stretch":"either","is_visible":true,"count":1}]},"pieces":[{"id":4,"piece":{"part":{"id":1,"name":"Panel","shape":"rectangle","length":200,"width":100,"margin":10,"grade":"a","stretch":"either","is_visible":true,"count":1},"hide":1,"pose":{"at":{"x":1100,"y":200},"angle":0}},"shade":"tan"}]},"number":4,"order":1,"customer":"","date":"2027-01-08"},{"bag":{"style":{"id":1,"name":"Wallet","look":"pouch","parts":[{"id":1,"name":"Panel","shape":"rectangle","length":200,"width":100,"margin":10,"grade":"a","stretch":"either","is_visible":true,"count":1}]},"pieces":[{"id":5,"piece":{"part":{"id":1,"name":"Panel","shape":"rectangle","length":200,"width":100,"margin":10,"grade":"a","stretch":"either","is_visible":true,"count":1},"hide":1,"pose":{"at":{"x":1400,"y":200},"angle":0}},"shade":"tan"}]},"number":5,"order":1,"customer":"","date":"2027-01-08"},{"bag":{"style":{"id":1,"name":"Wallet","look":"pouch","parts":[{"id":1,"name":"Panel","shape":"rectangle","length":200,"width":100,"margin":10,"grade":"a","stretch":"either","is_visible":true,"count":1}]},"pieces":[{"id":6,"piece":{"part":{"id":1,"name":"Panel","shape":"rectangle","length":200,"width":100,"margin":10,"grade":"a","stretch":"either","is_visible":true,"count":1},"hide":1,"pose":{"at":{"x":200,"y":400},"angle":0}},"shade":"tan"}]},"number":6,"order":1,"customer":"","date":"2027-01-08"},{"bag":{"style":{"id":1,"name":"Wallet","look":"pouch","parts":[{"id":1,"name":"Panel","shape":"rectangle","length":200,"width":100,"margin":10,"grade":"a","stretch":"either","is_visible":true,"count":1}]},"pieces":[{"id":7,"piece":{"part":{"id":1,"name":"Panel","shape":"rectangle","length":200,"width":100,"margin":10,"grade":"a","stretch":"either","is_visible":true,"count":1},"hide":1,"pose":{"at":{"x":500,"y":400},"angle":0}},"shade":"tan"}]},"number":7,"order":1,"customer":"","date":"2027-01-08"},{"bag":{"style":{"id":1,"name":"Wallet","look":"pouch","parts":[{"id":1,"name":"Panel","shape":"rectangle","length":200,"width":100,"margin":10,"grade":"a","stretch":"either","is_visible":true,"count":1}]},"pieces":[{"id":8,"piece":{"part":{"id":1,"name":"Panel","shape":"rectangle","length":200,"width":100,"margin":10,"grade":"a","stretch":"either","is_visible":true,"count":1},"hide":1,"pose":{"at":{"x":800,"y":400},"angle":0}},"shade":"tan"}]},"number":8,"order":1,"customer":"","date":"2027-01-08"},{"bag":{"style":{"id":1,"name":"Wallet","look":"pouch","parts":[{"id":1,"name":"Panel","shape":"rectangle","length":200,"width":100,"margin":10,"grade":"a","stretch":"either","is_visible":true,"count":1}]},"pieces":[{"id":9,"piece":{"part":{"id":1,"name":"Panel","shape":"rectangle","length":200,"width":100,"margin":10,"grade":"a","stretch":"either","is_visible":true,"count":1},"hide":1,"pose":{"at":{"x":1100,"y":400},"angle":0}},"shade":"tan"}]},"number":9,"order":1,"customer":"","date":"2027-01-08"},{"bag":{"style":{"id":1,"name":"Wallet","look":"pouch","parts":[{"id":1,"name":"Panel","shape":"rectangle","length":200,"width":100,"margin":10,"grade":"a","stretch":"either","is_visible":true,"count":1}]},"pieces":[{"id":10,"piece":{"part":{"id":1,"name":"Panel","shape":"rectangle","length":200,"width":100,"margin":10,"grade":"a","stretch":"either","is_visible":true,"count":1},"hide":2,"pose":{"at":{"x":1400,"y":400},"angle":0}},"shade":"natural"}]},"number":10,"order":1,"customer":"","date":"2027-01-08"}],"next_hide":3,"next_piece":12}
