{"terms":{"name":"My auction","premium":0.000,"tax":0.000,"commission":0.000},"buyers":[[7,{"name":"","phone":"","is_tax_exempt":false,"paid":0.00}]],"sellers":[[1,{"name":"Hale","commission":20.000}]],"lots":[[1,{"listing":{"title":"Box","seller":1,"opening":10.00,"items":[""]},"written":[],"bids":[],"charges":[{"item":0,"sale":1,"win":{"paddle":7,"price":20.00,"is_absentee":false}}],"stage":"open"}],[2,{"listing":{"title":"Box","seller":1,"opening":10.00,"items":[""]},"written":[],"bids":[],"charges":[],"stage":"passed"}],[3,{"listing":{"title":"Box","seller":1,"opening":10.00,"items":[""]},"written":[],"bids":[],"charges":[],"stage":"open"}]],"called":3,"last_sale":1}
