{"seed":1,"turn":100,"pastures":[{"tall":60,"stubble":0,"leafy":0,"lawn":0,"shoots":0,"moisture":0},{"tall":58,"stubble":0,"leafy":2,"lawn":0,"shoots":0,"moisture":3},{"tall":56,"stubble":0,"leafy":4,"lawn":0,"shoots":0,"moisture":6},{"tall":53,"stubble":0,"leafy":7,"lawn":0,"shoots":0,"moisture":0},{"tall":50,"stubble":0,"leafy":9,"lawn":0,"shoots":1,"moisture":0},{"tall":60,"stubble":0,"leafy":0,"lawn":0,"shoots":0,"moisture":0},{"tall":60,"stubble":0,"leafy":0,"lawn":0,"shoots":0,"moisture":0},{"tall":60,"stubble":0,"leafy":0,"lawn":0,"shoots":0,"moisture":0},{"tall":59,"stubble":0,"leafy":1,"lawn":0,"shoots":0,"moisture":3},{"tall":54,"stubble":0,"leafy":6,"lawn":0,"shoots":0,"moisture":8},{"tall":52,"stubble":0,"leafy":8,"lawn":0,"shoots":0,"moisture":8},{"tall":58,"stubble":0,"leafy":2,"lawn":0,"shoots":0,"moisture":0},{"tall":46,"stubble":0,"leafy":11,"lawn":0,"shoots":3,"moisture":0},{"tall":44,"stubble":0,"leafy":12,"lawn":0,"shoots":4,"moisture":0},{"tall":60,"stubble":0,"leafy":0,"lawn":0,"shoots":0,"moisture":0},{"tall":3,"stubble":51,"leafy":6,"lawn":0,"shoots":0,"moisture":0},{"tall":60,"stubble":0,"leafy":0,"lawn":0,"shoots":0,"moisture":8},{"tall":60,"stubble":0,"leafy":0,"lawn":0,"shoots":0,"moisture":8},{"tall":60,"stubble":0,"leafy":0,"lawn":0,"shoots":0,"moisture":7},{"tall":60,"stubble":0,"leafy":0,"lawn":0,"shoots":0,"moisture":0},{"tall":60,"stubble":0,"leafy":0,"lawn":0,"shoots":0,"moisture":0},{"tall":41,"stubble":0,"leafy":14,"lawn":0,"shoots":5,"moisture":0},{"tall":5,"stubble":45,"leafy":10,"lawn":0,"shoots":0,"moisture":0},{"tall":6,"stubble":0,"leafy":5,"lawn":9,"shoots":40,"moisture":4},{"tall":60,"stubble":0,"leafy":0,"lawn":0,"shoots":0,"moisture":6},{"tall":11,"stubble":0,"leafy":22,"lawn":0,"shoots":27,"moisture":6},{"tall":60,"stubble":0,"leafy":0,"lawn":0,"shoots":0,"moisture":0},{"tall":25,"stubble":0,"leafy":21,"lawn":0,"shoots":14,"moisture":0},{"tall":36,"stubble":0,"leafy":17,"lawn":0,"shoots":7,"moisture":0},{"tall":60,"stubble":0,"leafy":0,"lawn":0,"shoots":0,"moisture":0},{"tall":7,"stubble":40,"leafy":13,"lawn":0,"shoots":0,"moisture":0},{"tall":7,"stubble":0,"leafy":2,"lawn":23,"shoots":28,"moisture":4},{"tall":11,"stubble":0,"leafy":19,"lawn":0,"shoots":30,"moisture":5},{"tall":13,"stubble":0,"leafy":21,"lawn":0,"shoots":26,"moisture":1},{"tall":20,"stubble":0,"leafy":22,"lawn":0,"shoots":18,"moisture":0},{"tall":28,"stubble":0,"leafy":20,"lawn":0,"shoots":12,"moisture":0},{"tall":60,"stubble":0,"leafy":0,"lawn":0,"shoots":0,"moisture":0}],"water":{"open":["baobab","old_well"]},"herds":[{"species":"zebra","place":15,"adults":[{"id":0,"strength":10,"calf":46},{"id":1,"strength":10,"calf":47},{"id":2,"strength":10},{"id":3,"strength":10,"calf":48},{"id":4,"strength":10,"calf":49},{"id":5,"strength":10},{"id":6,"strength":10,"calf":50},{"id":7,"strength":10,"calf":51},{"id":8,"strength":10},{"id":9,"strength":10,"calf":52},{"id":10,"strength":10,"calf":53},{"id":11,"strength":10},{"id":12,"strength":10,"calf":54},{"id":13,"strength":10,"calf":55},{"id":14,"strength":10},{"id":15,"strength":10,"calf":56},{"id":16,"strength":10,"calf":57},{"id":17,"strength":10},{"id":18,"strength":10,"calf":58},{"id":32,"strength":10},{"id":33,"strength":10},{"id":34,"strength":10},{"id":35,"strength":10},{"id":36,"strength":10},{"id":37,"strength":10},{"id":38,"strength":10},{"id":39,"strength":10},{"id":40,"strength":10},{"id":41,"strength":10},{"id":42,"strength":10},{"id":43,"strength":10},{"id":44,"strength":10}],"entries":[{"turn":4,"event":"birth","id":10,"mother":0},{"turn":4,"event":"birth","id":11,"mother":1},{"turn":4,"event":"birth","id":12,"mother":3},{"turn":4,"event":"birth","id":13,"mother":4},{"turn":4,"event":"birth","id":14,"mother":6},{"turn":28,"event":"birth","id":15,"mother":0},{"turn":28,"event":"birth","id":16,"mother":1},{"turn":28,"event":"birth","id":17,"mother":3},{"turn":28,"event":"birth","id":18,"mother":4},{"turn":28,"event":"birth","id":19,"mother":6},{"turn":28,"event":"birth","id":20,"mother":7},{"turn":28,"event":"birth","id":21,"mother":9},{"turn":52,"event":"birth","id":22,"mother":0},{"turn":52,"event":"birth","id":23,"mother":1},{"turn":52,"event":"birth","id":24,"mother":3},{"turn":52,"event":"birth","id":25,"mother":4},{"turn":52,"event":"birth","id":26,"mother":6},{"turn":52,"event":"birth","id":27,"mother":7},{"turn":52,"event":"birth","id":28,"mother":9},{"turn":52,"event":"birth","id":29,"mother":10},{"turn":52,"event":"birth","id":30,"mother":12},{"turn":52,"event":"birth","id":31,"mother":13},{"turn":56,"event":"departure","id":21},{"turn":57,"event":"departure","id":20},{"turn":76,"event":"birth","id":32,"mother":0},{"turn":76,"event":"birth","id":33,"mother":1},{"turn":76,"event":"birth","id":34,"mother":3},{"turn":76,"event":"birth","id":35,"mother":4},{"turn":76,"event":"birth","id":36,"mother":6},{"turn":76,"event":"birth","id":37,"mother":7},{"turn":76,"event":"birth","id":38,"mother":9},{"turn":76,"event":"birth","id":39,"mother":10},{"turn":76,"event":"birth","id":40,"mother":12},{"turn":76,"event":"birth","id":41,"mother":13},{"turn":76,"event":"birth","id":42,"mother":15},{"turn":76,"event":"birth","id":43,"mother":16},{"turn":76,"event":"birth","id":44,"mother":18},{"turn":76,"event":"birth","id":45,"mother":19},{"turn":81,"event":"departure","id":31},{"turn":82,"event":"departure","id":30},{"turn":83,"event":"departure","id":29},{"turn":84,"event":"departure","id":28},{"turn":85,"event":"departure","id":27},{"turn":86,"event":"departure","id":26},{"turn":87,"event":"departure","id":25},{"turn":88,"event":"departure","id":24},{"turn":89,"event":"departure","id":23},{"turn":90,"event":"departure","id":22},{"turn":95,"event":"departure","id":19},{"turn":95,"event":"departure","id":45,"mother":19},{"turn":100,"event":"birth","id":46,"mother":0},{"turn":100,"event":"birth","id":47,"mother":1},{"turn":100,"event":"birth","id":48,"mother":3},{"turn":100,"event":"birth","id":49,"mother":4},{"turn":100,"event":"birth","id":50,"mother":6},{"turn":100,"event":"birth","id":51,"mother":7},{"turn":100,"event":"birth","id":52,"mother":9},{"turn":100,"event":"birth","id":53,"mother":10},{"turn":100,"event":"birth","id":54,"mother":12},{"turn":100,"event":"birth","id":55,"mother":13},{"turn":100,"event":"birth","id":56,"mother":15},{"turn":100,"event":"birth","id":57,"mother":16},{"turn":100,"event":"birth","id":58,"mother":18}]},{"species":"wildebeest","place":23,"adults":[{"id":0,"strength":12,"calf":32},{"id":1,"strength":12,"calf":33},{"id":2,"strength":12},{"id":3,"strength":12,"calf":34},{"id":4,"strength":12,"calf":35},{"id":5,"strength":12},{"id":6,"strength":12,"calf":36},{"id":7,"strength":12,"calf":37},{"id":8,"strength":8},{"id":9,"strength":8,"calf":38},{"id":10,"strength":8,"calf":39},{"id":11,"strength":8},{"id":12,"strength":8,"calf":40},{"id":13,"strength":8,"calf":41},{"id":14,"strength":8},{"id":15,"strength":8,"calf":42},{"id":16,"strength":8,"calf":43},{"id":17,"strength":8},{"id":18,"strength":8,"calf":44},{"id":19,"strength":8,"calf":45},{"id":22,"strength":2}],"entries":[{"turn":8,"event":"birth","id":10,"mother":0},{"turn":8,"event":"birth","id":11,"mother":1},{"turn":8,"event":"birth","id":12,"mother":3},{"turn":8,"event":"birth","id":13,"mother":4},{"turn":8,"event":"birth","id":14,"mother":6},{"turn":32,"event":"birth","id":15,"mother":0},{"turn":32,"event":"birth","id":16,"mother":1},{"turn":32,"event":"birth","id":17,"mother":3},{"turn":32,"event":"birth","id":18,"mother":4},{"turn":32,"event":"birth","id":19,"mother":6},{"turn":32,"event":"birth","id":20,"mother":7},{"turn":32,"event":"birth","id":21,"mother":9},{"turn":56,"event":"birth","id":22,"mother":0},{"turn":56,"event":"birth","id":23,"mother":1},{"turn":56,"event":"birth","id":24,"mother":3},{"turn":56,"event":"birth","id":25,"mother":4},{"turn":56,"event":"birth","id":26,"mother":6},{"turn":56,"event":"birth","id":27,"mother":7},{"turn":56,"event":"birth","id":28,"mother":9},{"turn":56,"event":"birth","id":29,"mother":10},{"turn":56,"event":"birth","id":30,"mother":12},{"turn":56,"event":"birth","id":31,"mother":13},{"turn":61,"event":"departure","id":21},{"turn":70,"event":"departure","id":20},{"turn":80,"event":"birth","id":32,"mother":0},{"turn":80,"event":"birth","id":33,"mother":1},{"turn":80,"event":"birth","id":34,"mother":3},{"turn":80,"event":"birth","id":35,"mother":4},{"turn":80,"event":"birth","id":36,"mother":6},{"turn":80,"event":"birth","id":37,"mother":7},{"turn":80,"event":"birth","id":38,"mother":9},{"turn":80,"event":"birth","id":39,"mother":10},{"turn":80,"event":"birth","id":40,"mother":12},{"turn":80,"event":"birth","id":41,"mother":13},{"turn":80,"event":"birth","id":42,"mother":15},{"turn":80,"event":"birth","id":43,"mother":16},{"turn":80,"event":"birth","id":44,"mother":18},{"turn":80,"event":"birth","id":45,"mother":19},{"turn":85,"event":"departure","id":31},{"turn":86,"event":"departure","id":30},{"turn":87,"event":"departure","id":29},{"turn":88,"event":"departure","id":28},{"turn":89,"event":"departure","id":27},{"turn":90,"event":"departure","id":26},{"turn":91,"event":"departure","id":25},{"turn":92,"event":"departure","id":24},{"turn":93,"event":"departure","id":23}]},{"species":"gazelle","place":31,"adults":[{"id":0,"strength":12,"calf":22},{"id":1,"strength":12,"calf":23},{"id":2,"strength":12},{"id":3,"strength":12,"calf":24},{"id":4,"strength":12,"calf":25},{"id":10,"strength":12,"calf":26},{"id":11,"strength":12},{"id":12,"strength":12,"calf":27},{"id":13,"strength":12,"calf":28},{"id":15,"strength":12},{"id":16,"strength":12},{"id":17,"strength":12},{"id":18,"strength":12},{"id":19,"strength":12},{"id":20,"strength":12},{"id":21,"strength":12}],"entries":[{"turn":20,"event":"birth","id":10,"mother":0},{"turn":20,"event":"birth","id":11,"mother":1},{"turn":20,"event":"birth","id":12,"mother":3},{"turn":20,"event":"birth","id":13,"mother":4},{"turn":20,"event":"birth","id":14,"mother":6},{"turn":25,"event":"departure","id":9},{"turn":26,"event":"departure","id":8},{"turn":27,"event":"departure","id":7},{"turn":41,"event":"departure","id":6},{"turn":41,"event":"departure","id":14,"mother":6},{"turn":43,"event":"departure","id":5},{"turn":68,"event":"birth","id":15,"mother":0},{"turn":68,"event":"birth","id":16,"mother":1},{"turn":68,"event":"birth","id":17,"mother":3},{"turn":68,"event":"birth","id":18,"mother":4},{"turn":68,"event":"birth","id":19,"mother":10},{"turn":68,"event":"birth","id":20,"mother":12},{"turn":68,"event":"birth","id":21,"mother":13},{"turn":92,"event":"birth","id":22,"mother":0},{"turn":92,"event":"birth","id":23,"mother":1},{"turn":92,"event":"birth","id":24,"mother":3},{"turn":92,"event":"birth","id":25,"mother":4},{"turn":92,"event":"birth","id":26,"mother":10},{"turn":92,"event":"birth","id":27,"mother":12},{"turn":92,"event":"birth","id":28,"mother":13}]}],"album":[{"year":1,"families":[{"species":"zebra","adults":10,"calves":5,"began":10,"born":5,"left":0},{"species":"wildebeest","adults":10,"calves":5,"began":10,"born":5,"left":0},{"species":"gazelle","adults":10,"calves":5,"began":10,"born":5,"left":0}]},{"year":2,"families":[{"species":"zebra","adults":15,"calves":7,"began":15,"born":7,"left":0},{"species":"wildebeest","adults":15,"calves":7,"began":15,"born":7,"left":0},{"species":"gazelle","adults":9,"calves":0,"began":15,"born":0,"left":6}]},{"year":3,"families":[{"species":"zebra","adults":20,"calves":10,"began":22,"born":10,"left":2},{"species":"wildebeest","adults":20,"calves":10,"began":22,"born":10,"left":2},{"species":"gazelle","adults":9,"calves":7,"began":9,"born":7,"left":0}]},{"year":4,"families":[{"species":"zebra","adults":19,"calves":13,"began":30,"born":14,"left":12},{"species":"wildebeest","adults":21,"calves":14,"began":30,"born":14,"left":9},{"species":"gazelle","adults":16,"calves":7,"began":16,"born":7,"left":0}]}]}