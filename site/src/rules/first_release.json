{"piles":[[1,{"name":"Pile 100","dye":"indigo","block_size":{"width":100,"height":100},"across":2,"down":1}]],"entries":[{"block":{"maker":"Ann","size":{"width":104,"height":104},"has_points":true},"placement":{"pile_id":1,"finish":"as_is"}},{"block":{"maker":"Ann","size":{"width":124,"height":100},"has_points":false},"placement":{"pile_id":1,"finish":{"trim":[24,0]}}},{"block":{"maker":"Ann","size":{"width":52,"height":52},"has_points":false}}],"limits":{"tolerance":4,"most_trim":24},"next_pile_id":2}
