{"hides":[[1,{"source":"Savar lot 1","shade":"tan","grade":"a","stretch":90,"outline":[[0,0],[2000,0],[2000,1000],[0,1000]],"marks":[{"kind":"blemish","area":[[200,200],[205,200],[205,205],[200,205]]}],"is_put_away":false}],[2,{"source":"Jessore lot 2","shade":"black","grade":"a","stretch":90,"outline":[[0,0],[2000,0],[2000,1000],[0,1000]],"marks":[],"is_put_away":true}]],"styles":[{"id":3,"name":"Sleeve","look":"pouch","parts":[{"id":1,"name":"Panel","shape":"rectangle","length":200,"width":150,"margin":10,"grade":"a","stretch":"either","is_visible":true,"count":2},{"id":2,"name":"Lining","shape":"rectangle","length":200,"width":100,"margin":10,"grade":"c","stretch":"either","is_visible":false,"count":1}]},{"id":4,"name":"Wallet","look":"pouch","parts":[{"id":7,"name":"Panel","shape":"rectangle","length":200,"width":100,"margin":10,"grade":"a","stretch":"either","is_visible":true,"count":1}]}],"order":{"number":2,"customer":"","quantities":[[4,1]]},"pieces":[[1,{"part":{"id":1,"name":"Panel","shape":"rectangle","length":200,"width":100,"margin":10,"grade":"a","stretch":"either","is_visible":true,"count":2},"hide":1,"pose":{"at":{"x":200,"y":200},"angle":0}}],[2,{"part":{"id":1,"name":"Panel","shape":"rectangle","length":200,"width":100,"margin":10,"grade":"a","stretch":"either","is_visible":true,"count":2},"hide":1,"pose":{"at":{"x":500,"y":200},"angle":0}}],[3,{"part":{"id":2,"name":"Lining","shape":"rectangle","length":200,"width":100,"margin":10,"grade":"c","stretch":"either","is_visible":false,"count":1},"hide":2,"pose":{"at":{"x":200,"y":200},"angle":0}}],[4,{"part":{"id":7,"name":"Panel","shape":"rectangle","length":200,"width":100,"margin":10,"grade":"a","stretch":"either","is_visible":true,"count":1},"hide":1,"pose":{"at":{"x":900,"y":600},"angle":0}}]],"cut_for":[[1,0],[2,0],[3,0]],"finished":[{"bag":{"style":{"id":3,"name":"Sleeve","look":"pouch","parts":[{"id":1,"name":"Panel","shape":"rectangle","length":200,"width":100,"margin":10,"grade":"a","stretch":"either","is_visible":true,"count":2},{"id":2,"name":"Lining","shape":"rectangle","length":200,"width":100,"margin":10,"grade":"c","stretch":"either","is_visible":false,"count":1}]},"pieces":[{"id":1,"piece":{"part":{"id":1,"name":"Panel","shape":"rectangle","length":200,"width":100,"margin":10,"grade":"a","stretch":"either","is_visible":true,"count":2},"hide":1,"pose":{"at":{"x":200,"y":200},"angle":0}},"shade":"tan"},{"id":2,"piece":{"part":{"id":1,"name":"Panel","shape":"rectangle","length":200,"width":100,"margin":10,"grade":"a","stretch":"either","is_visible":true,"count":2},"hide":1,"pose":{"at":{"x":500,"y":200},"angle":0}},"shade":"tan"},{"id":3,"piece":{"part":{"id":2,"name":"Lining","shape":"rectangle","length":200,"width":100,"margin":10,"grade":"c","stretch":"either","is_visible":false,"count":1},"hide":2,"pose":{"at":{"x":200,"y":200},"angle":0}},"shade":"black"}]},"number":1,"order":1,"customer":"Meghna Traders","date":"2027-01-08"}],"next_hide":3,"next_piece":5}
