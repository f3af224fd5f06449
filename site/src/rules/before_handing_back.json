{"stet_version":2,"piles":[[1,{"name":"Pile 100","dye":"indigo","block_size":{"width":100,"height":100},"across":2,"down":1}]],"entries":[{"number":1,"block":{"maker":"Ann","size":{"width":40,"height":40},"has_points":false}},{"number":4,"block":{"maker":"Ann","size":{"width":100,"height":100},"has_points":false},"placement":{"pile_id":1,"finish":"as_is"},"bag":2},{"number":5,"block":{"maker":"Ann","size":{"width":100,"height":100},"has_points":false},"placement":{"pile_id":1,"finish":"as_is"},"bag":2},{"number":6,"block":{"maker":"Ann","size":{"width":100,"height":100},"has_points":false},"placement":{"pile_id":1,"finish":"as_is"}}],"limits":{"tolerance":1,"most_trim":8},"bags":[[2,{"name":"Pile 100","dye":"indigo","block_size":{"width":100,"height":100},"across":2,"down":1}]],"last_bag":2,"bagging":{"bag":2,"pile_id":1,"fetched":[6]},"sewing_day":2,"first_number":4,"next_number":7,"next_pile_id":2}
