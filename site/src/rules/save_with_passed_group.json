{"terms":{"name":"My auction","premium":0.000,"tax":0.000,"commission":0.000},"buyers":[[7,{"name":"Buyer 7","phone":"","is_tax_exempt":false,"paid":0.00}],[8,{"name":"Buyer 8","phone":"","is_tax_exempt":false,"paid":0.00}],[901,{"name":"Buyer 901","phone":"","is_tax_exempt":false,"paid":0.00}]],"sellers":[[1,{"name":"Hale","commission":20.000}]],"lots":[[1,{"listing":{"title":"Anvil","seller":1,"opening":10.00,"items":[""]},"written":[],"bids":[],"charges":[],"stage":"open","was_passed_in_group":false}],[2,{"listing":{"title":"Crocks","seller":1,"opening":10.00,"items":["","","",""]},"written":[{"paddle":901,"limit":30.00,"quantity":2}],"bids":[],"charges":[{"item":0,"sale":1,"win":{"paddle":901,"price":10.00,"is_absentee":true}},{"item":1,"sale":1,"win":{"paddle":901,"price":10.00,"is_absentee":true}}],"stage":"passed","was_passed_in_group":true}],[3,{"listing":{"title":"Churn","seller":1,"opening":10.00,"items":[""]},"written":[],"bids":[],"charges":[],"stage":"passed","was_passed_in_group":true}]],"called":1,"interrupted":[],"last_sale":1,"latest":{"group_pass":{"leader":2,"remnants":[{"number":2,"left":2},{"number":3,"left":1}]}}}
