{"world":{"network":{"cabins":[[0,{"at":{"x":34,"y":48},"name":"Port Ansel","is_closing":false}],[1,{"at":{"x":126,"y":20},"name":"Ravensby","is_closing":false}],[2,{"at":{"x":118,"y":88},"name":"Tamarack","is_closing":false}],[3,{"at":{"x":203,"y":46},"name":"Kettle Creek","is_closing":false}],[4,{"at":{"x":38,"y":126},"name":"Coldfoot","is_closing":false}],[5,{"at":{"x":292,"y":28},"name":"Wolverine","is_closing":false}],[6,{"at":{"x":286,"y":124},"name":"Last Chance","is_closing":false}],[7,{"at":{"x":69,"y":54},"name":"Halfway House","is_closing":false}],[8,{"at":{"x":104,"y":48},"name":"Birch Point","is_closing":false}],[9,{"at":{"x":82,"y":86},"name":"Moose Lick","is_closing":false}],[16,{"at":{"x":60,"y":106},"name":"Otter Slide","is_closing":false}],[19,{"at":{"x":164.5,"y":33},"name":"Widow's Stove","is_closing":false}]],"trails":[[10,{"from":0,"to":7,"via":[{"x":45,"y":55},{"x":57,"y":57}],"is_closing":true}],[11,{"from":7,"to":8,"via":[{"x":80,"y":48},{"x":92,"y":52}],"is_closing":false}],[12,{"from":8,"to":1,"via":[{"x":113,"y":42},{"x":114,"y":28}],"is_closing":false}],[13,{"from":8,"to":2,"via":[{"x":116,"y":54},{"x":124,"y":62},{"x":125,"y":72}],"is_closing":false}],[14,{"from":7,"to":9,"via":[{"x":67,"y":66},{"x":72,"y":78}],"is_closing":false}],[15,{"from":9,"to":2,"via":[{"x":94,"y":92},{"x":106,"y":92}],"is_closing":false}],[17,{"from":9,"to":16,"via":[{"x":73.200005,"y":89.58},{"x":64.4,"y":97.58}],"is_closing":false}],[18,{"from":16,"to":4,"via":[{"x":51.2,"y":109.58},{"x":42.399998,"y":117.58}],"is_closing":false}],[20,{"from":1,"to":19,"via":[{"x":138.98,"y":19.664999},{"x":154.37999,"y":24.864998}],"is_closing":false}]],"next_id":21},"service":{"now":8100,"teams":[{"id":0,"home":0,"dogs":6,"lead_dog":"Togo","strength":1404,"duty":{"homebound":{"trail":10,"far_end":7,"miles":39}},"run_left":444,"halt_left":0,"rest_left":0,"idle_for":0},{"id":1,"home":0,"dogs":6,"lead_dog":"Nanook","strength":1624,"duty":"home","run_left":0,"halt_left":0,"rest_left":88,"idle_for":0},{"id":2,"home":1,"dogs":6,"lead_dog":"Sable","strength":1099,"duty":{"homebound":{"trail":12,"far_end":8,"miles":47}},"load":{"id":35,"from":0,"to":1,"bags":2,"at":8,"posted_at":4500,"arrived_at":6919,"brought_by":12,"ticks_hauled":1345},"run_left":594,"halt_left":29,"rest_left":0,"idle_for":0},{"id":3,"home":1,"dogs":6,"lead_dog":"Kobuk","strength":1240,"duty":{"outbound":{"trail":12,"far_end":8,"miles":47}},"load":{"id":56,"from":1,"to":0,"bags":4,"at":1,"posted_at":6360,"arrived_at":6360,"ticks_hauled":560},"run_left":254,"halt_left":0,"rest_left":0,"idle_for":0},{"id":4,"home":2,"dogs":6,"lead_dog":"Juno","strength":1260,"duty":{"outbound":{"trail":15,"far_end":9,"miles":44}},"load":{"id":64,"from":2,"to":4,"bags":6,"at":2,"posted_at":7560,"arrived_at":7560,"ticks_hauled":540},"run_left":340,"halt_left":0,"rest_left":0,"idle_for":0},{"id":5,"home":2,"dogs":6,"lead_dog":"Flint","strength":1800,"duty":"home","run_left":0,"halt_left":0,"rest_left":0,"idle_for":37},{"id":6,"home":2,"dogs":6,"lead_dog":"Willow","strength":1800,"duty":"home","run_left":0,"halt_left":0,"rest_left":0,"idle_for":372},{"id":7,"home":7,"dogs":6,"lead_dog":"Blackie","strength":1408,"duty":{"away":{"trail":14,"far_end":9,"miles":37}},"run_left":0,"halt_left":0,"rest_left":0,"idle_for":88},{"id":8,"home":7,"dogs":6,"lead_dog":"Sitka","strength":1576,"duty":{"outbound":{"trail":14,"far_end":9,"miles":37}},"load":{"id":53,"from":0,"to":4,"bags":2,"at":7,"posted_at":6120,"arrived_at":7876,"brought_by":0,"ticks_hauled":796},"run_left":318,"halt_left":0,"rest_left":0,"idle_for":0},{"id":9,"home":7,"dogs":6,"lead_dog":"Pepper","strength":1256,"duty":{"away":{"trail":11,"far_end":8,"miles":46}},"run_left":0,"halt_left":0,"rest_left":70,"idle_for":0},{"id":10,"home":8,"dogs":6,"lead_dog":"Aspen","strength":1688,"duty":{"outbound":{"trail":13,"far_end":2,"miles":54}},"load":{"id":48,"from":1,"to":2,"bags":5,"at":8,"posted_at":5640,"arrived_at":7898,"brought_by":12,"ticks_hauled":990},"run_left":896,"halt_left":0,"rest_left":0,"idle_for":0},{"id":11,"home":8,"dogs":6,"lead_dog":"Bruno","strength":1664,"duty":{"outbound":{"trail":11,"far_end":7,"miles":46}},"load":{"id":47,"from":1,"to":4,"bags":3,"at":8,"posted_at":5460,"arrived_at":7428,"brought_by":10,"ticks_hauled":888},"run_left":600,"halt_left":0,"rest_left":0,"idle_for":0},{"id":12,"home":8,"dogs":6,"lead_dog":"Misty","strength":1690,"duty":"home","run_left":0,"halt_left":0,"rest_left":55,"idle_for":0},{"id":13,"home":9,"dogs":6,"lead_dog":"Yukon","strength":734,"duty":{"homebound":{"trail":14,"far_end":7,"miles":37}},"load":{"id":39,"from":0,"to":2,"bags":6,"at":7,"posted_at":4980,"arrived_at":6944,"brought_by":8,"ticks_hauled":1504},"run_left":16,"halt_left":0,"rest_left":0,"idle_for":0},{"id":14,"home":9,"dogs":6,"lead_dog":"Scout","strength":927,"duty":{"homebound":{"trail":17,"far_end":16,"miles":38}},"load":{"id":59,"from":4,"to":0,"bags":3,"at":16,"posted_at":6960,"arrived_at":7584,"brought_by":38,"ticks_hauled":1060},"run_left":92,"halt_left":0,"rest_left":0,"idle_for":0},{"id":36,"home":16,"dogs":6,"lead_dog":"Yukon","strength":1339,"duty":"home","run_left":0,"halt_left":0,"rest_left":231,"idle_for":0},{"id":38,"home":16,"dogs":6,"lead_dog":"Freya","strength":1736,"duty":{"outbound":{"trail":17,"far_end":9,"miles":38}},"load":{"id":63,"from":4,"to":2,"bags":1,"at":16,"posted_at":7500,"arrived_at":8035,"brought_by":36,"ticks_hauled":519},"run_left":442,"halt_left":0,"rest_left":0,"idle_for":0},{"id":42,"home":4,"dogs":6,"lead_dog":"Dot","strength":1748,"duty":"home","run_left":0,"halt_left":0,"rest_left":44,"idle_for":0},{"id":45,"home":4,"dogs":6,"lead_dog":"Echo","strength":1440,"duty":{"outbound":{"trail":18,"far_end":16,"miles":34}},"load":{"id":65,"from":4,"to":1,"bags":5,"at":4,"posted_at":7740,"arrived_at":7740,"ticks_hauled":360},"run_left":274,"halt_left":0,"rest_left":0,"idle_for":0},{"id":49,"home":19,"dogs":6,"lead_dog":"Kobuk","strength":1800,"duty":"home","run_left":0,"halt_left":0,"rest_left":0,"idle_for":2400},{"id":50,"home":19,"dogs":6,"lead_dog":"Juno","strength":1800,"duty":"home","run_left":0,"halt_left":0,"rest_left":0,"idle_for":2250},{"id":51,"home":8,"dogs":6,"lead_dog":"Flint","strength":824,"duty":"home","run_left":0,"halt_left":0,"rest_left":488,"idle_for":0},{"id":55,"home":1,"dogs":6,"lead_dog":"Pepper","strength":987,"duty":"home","run_left":0,"halt_left":0,"rest_left":407,"idle_for":0},{"id":66,"home":8,"dogs":6,"lead_dog":"Koda","strength":1703,"duty":{"homebound":{"trail":12,"far_end":1,"miles":47}},"load":{"id":54,"from":1,"to":2,"bags":4,"at":1,"posted_at":6300,"arrived_at":6300,"ticks_hauled":701},"run_left":115,"halt_left":29,"rest_left":0,"idle_for":0}],"spare_dogs":10,"waiting":[{"id":58,"from":0,"to":4,"bags":5,"at":0,"posted_at":6540,"arrived_at":6540,"ticks_hauled":0},{"id":60,"from":1,"to":0,"bags":1,"at":1,"posted_at":7020,"arrived_at":7020,"ticks_hauled":0},{"id":61,"from":0,"to":4,"bags":5,"at":0,"posted_at":7200,"arrived_at":7200,"ticks_hauled":0},{"id":44,"from":1,"to":4,"bags":6,"at":8,"posted_at":5400,"arrived_at":7325,"brought_by":11,"ticks_hauled":941},{"id":62,"from":1,"to":2,"bags":3,"at":1,"posted_at":7380,"arrived_at":7380,"ticks_hauled":0},{"id":46,"from":0,"to":2,"bags":3,"at":9,"posted_at":5460,"arrived_at":7812,"brought_by":7,"ticks_hauled":1216},{"id":57,"from":2,"to":1,"bags":4,"at":8,"posted_at":6360,"arrived_at":7860,"brought_by":51,"ticks_hauled":936},{"id":43,"from":4,"to":1,"bags":2,"at":8,"posted_at":5280,"arrived_at":7970,"brought_by":9,"ticks_hauled":2273},{"id":67,"from":4,"to":2,"bags":3,"at":4,"posted_at":7980,"arrived_at":7980,"ticks_hauled":0}],"posted":141,"delivered":68,"swaps":23,"next_id":68},"received":[26,18,19,0,5,0,0],"share_moving":0.58477616,"leaving":[2],"cabins_built":5,"rng_state":[2148359209942991746,4070801984165890724,16069729455034620734,10134517660486872426]},"has_postmaster":true,"pace":"paused"}
