{"world":{"network":{"cabins":[[0,{"at":{"x":34,"y":48},"name":"Port Ansel","is_closing":false}],[1,{"at":{"x":126,"y":20},"name":"Ravensby","is_closing":false}],[2,{"at":{"x":118,"y":88},"name":"Tamarack","is_closing":false}],[3,{"at":{"x":203,"y":46},"name":"Kettle Creek","is_closing":false}],[4,{"at":{"x":38,"y":126},"name":"Coldfoot","is_closing":false}],[5,{"at":{"x":292,"y":28},"name":"Wolverine","is_closing":false}],[6,{"at":{"x":286,"y":124},"name":"Last Chance","is_closing":false}],[7,{"at":{"x":69,"y":54},"name":"Halfway House","is_closing":false}],[8,{"at":{"x":104,"y":48},"name":"Birch Point","is_closing":false}],[9,{"at":{"x":82,"y":86},"name":"Moose Lick","is_closing":false}]],"trails":[[10,{"from":0,"to":7,"via":[{"x":45,"y":55},{"x":57,"y":57}],"is_closing":false}],[11,{"from":7,"to":8,"via":[{"x":80,"y":48},{"x":92,"y":52}],"is_closing":false}],[12,{"from":8,"to":1,"via":[{"x":113,"y":42},{"x":114,"y":28}],"is_closing":false}],[13,{"from":8,"to":2,"via":[{"x":116,"y":54},{"x":124,"y":62},{"x":125,"y":72}],"is_closing":false}],[14,{"from":7,"to":9,"via":[{"x":67,"y":66},{"x":72,"y":78}],"is_closing":false}],[15,{"from":9,"to":2,"via":[{"x":94,"y":92},{"x":106,"y":92}],"is_closing":false}]],"next_id":16},"service":{"now":8400,"teams":[{"id":0,"home":0,"dogs":6,"lead_dog":"Togo","strength":1112,"duty":{"away":{"trail":10,"far_end":7,"miles":39}},"run_left":0,"halt_left":0,"rest_left":108,"idle_for":0,"is_held":false},{"id":1,"home":0,"dogs":6,"lead_dog":"Nanook","strength":1588,"duty":{"outbound":{"trail":10,"far_end":7,"miles":39}},"load":{"id":48,"from":0,"to":1,"bags":6,"at":0,"posted_at":7920,"arrived_at":7920,"ticks_hauled":212,"is_serum":true},"run_left":568,"halt_left":0,"rest_left":0,"idle_for":0,"is_held":false},{"id":2,"home":1,"dogs":6,"lead_dog":"Sable","strength":1322,"duty":{"homebound":{"trail":12,"far_end":8,"miles":47}},"load":{"id":41,"from":2,"to":1,"bags":2,"at":8,"posted_at":6120,"arrived_at":6994,"brought_by":12,"ticks_hauled":1108,"is_serum":false},"run_left":376,"halt_left":78,"rest_left":0,"idle_for":0,"is_held":false},{"id":3,"home":1,"dogs":6,"lead_dog":"Kobuk","strength":1800,"duty":"home","run_left":0,"halt_left":0,"rest_left":0,"idle_for":857,"is_held":false},{"id":4,"home":2,"dogs":6,"lead_dog":"Juno","strength":1800,"duty":"home","run_left":0,"halt_left":0,"rest_left":0,"idle_for":924,"is_held":false},{"id":5,"home":2,"dogs":6,"lead_dog":"Flint","strength":1020,"duty":{"homebound":{"trail":13,"far_end":8,"miles":54}},"load":{"id":44,"from":1,"to":2,"bags":5,"at":8,"posted_at":6600,"arrived_at":7737,"brought_by":11,"ticks_hauled":1137,"is_serum":false},"run_left":748,"halt_left":0,"rest_left":0,"idle_for":0,"is_held":false},{"id":6,"home":2,"dogs":6,"lead_dog":"Willow","strength":1800,"duty":"home","run_left":0,"halt_left":0,"rest_left":0,"idle_for":648,"is_held":false},{"id":7,"home":7,"dogs":6,"lead_dog":"Blackie","strength":1440,"duty":{"outbound":{"trail":14,"far_end":9,"miles":37}},"load":{"id":38,"from":0,"to":2,"bags":6,"at":7,"posted_at":4980,"arrived_at":6996,"brought_by":1,"ticks_hauled":1140,"is_serum":false},"run_left":380,"halt_left":0,"rest_left":0,"idle_for":0,"is_held":false},{"id":8,"home":7,"dogs":6,"lead_dog":"Sitka","strength":828,"duty":"home","run_left":0,"halt_left":0,"rest_left":486,"idle_for":0,"is_held":false},{"id":9,"home":7,"dogs":6,"lead_dog":"Pepper","strength":1286,"duty":{"homebound":{"trail":11,"far_end":8,"miles":46}},"load":{"id":43,"from":1,"to":0,"bags":4,"at":8,"posted_at":6360,"arrived_at":7492,"brought_by":10,"ticks_hauled":856,"is_serum":false},"run_left":757,"halt_left":0,"rest_left":0,"idle_for":0,"is_held":false},{"id":10,"home":8,"dogs":6,"lead_dog":"Aspen","strength":1486,"duty":{"homebound":{"trail":12,"far_end":1,"miles":47}},"load":{"id":47,"from":1,"to":0,"bags":5,"at":1,"posted_at":7920,"arrived_at":7920,"ticks_hauled":478,"is_serum":false},"run_left":400,"halt_left":78,"rest_left":0,"idle_for":0,"is_held":false},{"id":11,"home":8,"dogs":6,"lead_dog":"Bruno","strength":1760,"duty":"home","run_left":0,"halt_left":0,"rest_left":20,"idle_for":0,"is_held":false},{"id":12,"home":8,"dogs":6,"lead_dog":"Misty","strength":1218,"duty":{"homebound":{"trail":12,"far_end":1,"miles":47}},"run_left":408,"halt_left":0,"rest_left":0,"idle_for":0,"is_held":false},{"id":13,"home":9,"dogs":6,"lead_dog":"Yukon","strength":1800,"duty":"home","run_left":0,"halt_left":0,"rest_left":0,"idle_for":1281,"is_held":false},{"id":14,"home":9,"dogs":6,"lead_dog":"Scout","strength":796,"duty":{"homebound":{"trail":15,"far_end":2,"miles":44}},"run_left":204,"halt_left":0,"rest_left":0,"idle_for":0,"is_held":true}],"spare_dogs":64,"waiting":[{"id":46,"from":0,"to":1,"bags":5,"at":0,"posted_at":7920,"arrived_at":7920,"ticks_hauled":0,"is_serum":false},{"id":45,"from":2,"to":1,"bags":1,"at":8,"posted_at":7080,"arrived_at":7940,"brought_by":5,"ticks_hauled":720,"is_serum":false},{"id":35,"from":0,"to":1,"bags":2,"at":8,"posted_at":4500,"arrived_at":8158,"brought_by":9,"ticks_hauled":1246,"is_serum":false},{"id":40,"from":0,"to":2,"bags":6,"at":7,"posted_at":5220,"arrived_at":8308,"brought_by":0,"ticks_hauled":780,"is_serum":false},{"id":42,"from":0,"to":2,"bags":2,"at":7,"posted_at":6180,"arrived_at":8388,"brought_by":8,"ticks_hauled":572,"is_serum":false}],"posted":113,"delivered":69,"swaps":15,"next_id":49},"received":[26,18,25,0,0,0,0],"share_moving":0.56954265,"leaving":[],"cabins_built":3,"rng_state":[17040009455228776120,16494529163079416585,13452902124759032001,18228755271473173493],"best_times":[["tamarack",55]]},"has_postmaster":false,"pace":"steady"}