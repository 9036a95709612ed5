{"place":"The park","start":570,"bus":660,"route":{"stops":[{"id":0,"name":"Drop-off","kind":"drop_off","guess":60,"stay":5,"answers":[],"note":"","is_dropped":false},{"id":2,"name":"Swings","kind":"play","guess":60,"stay":20,"timing":{"seconds":200,"from":0},"answers":[["in_sight","yes"]],"note":"","is_dropped":false},{"id":1,"name":"Bus home","kind":"bus_home","guess":360,"stay":0,"answers":[],"note":"","is_dropped":false}],"next_id":3},"pace":{"children":30,"stretch_percent":180,"head_count":4,"single_file":6,"stall":90,"sink":20,"look":60},"opened":0,"is_example":false}
