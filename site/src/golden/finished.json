{"design":"cathedral","jobs":[
  {"design":"chapel","batch":3,"placements":[
    {"x":524,"y":124,"turn":273},{"x":164,"y":244,"turn":59},{"x":384,"y":264,"turn":34},
    {"x":1136,"y":144,"turn":149},{"x":1236,"y":244,"turn":150},{"x":364,"y":444,"turn":216},
    {"x":1236,"y":464,"turn":295},{"x":264,"y":816,"turn":29},{"x":304,"y":676,"turn":35},
    {"x":564,"y":696,"turn":341},{"x":504,"y":796,"turn":174},{"x":364,"y":776,"turn":23},
    {"x":104,"y":676,"turn":214}
  ]},
  {"design":"abbey","batch":1,"placements":[
    {"x":524,"y":124,"turn":289},{"x":444,"y":504,"turn":210},{"x":404,"y":264,"turn":190},
    {"x":304,"y":104,"turn":16},{"x":444,"y":384,"turn":200},{"x":816,"y":344,"turn":187},
    {"x":876,"y":464,"turn":0},{"x":1116,"y":484,"turn":223},{"x":1216,"y":424,"turn":241},
    {"x":244,"y":364,"turn":161},{"x":304,"y":856,"turn":339},{"x":224,"y":504,"turn":336},
    {"x":524,"y":876,"turn":332},{"x":124,"y":936,"turn":303},{"x":184,"y":1056,"turn":118},
    {"x":404,"y":976,"turn":171},{"x":524,"y":1056,"turn":156},{"x":1176,"y":816,"turn":331},
    {"x":1156,"y":104,"turn":14},{"x":1136,"y":676,"turn":333},{"x":1236,"y":696,"turn":158},
    {"x":1276,"y":796,"turn":329},{"x":1076,"y":796,"turn":313},{"x":1256,"y":104,"turn":12},
    {"x":1156,"y":204,"turn":9}
  ]},
  {"design":"cathedral","batch":12,"placements":[
    {"x":124,"y":444,"turn":132},{"x":144,"y":284,"turn":200},{"x":284,"y":344,"turn":355},
    {"x":564,"y":384,"turn":228},{"x":1056,"y":164,"turn":200},{"x":1116,"y":104,"turn":202},
    {"x":1216,"y":204,"turn":29},{"x":1156,"y":264,"turn":30},{"x":856,"y":444,"turn":61},
    {"x":956,"y":384,"turn":53},{"x":424,"y":444,"turn":237},{"x":564,"y":484,"turn":51},
    {"x":344,"y":504,"turn":213},{"x":484,"y":104,"turn":17},{"x":504,"y":204,"turn":204},
    {"x":324,"y":796,"turn":68},{"x":364,"y":676,"turn":214},{"x":504,"y":696,"turn":231},
    {"x":344,"y":184,"turn":323},{"x":1036,"y":264,"turn":204},{"x":796,"y":304,"turn":205},
    {"x":1056,"y":856,"turn":5},{"x":384,"y":976,"turn":213},{"x":504,"y":1076,"turn":197},
    {"x":816,"y":856,"turn":180},{"x":1256,"y":1096,"turn":190},{"x":1136,"y":1096,"turn":2},
    {"x":1256,"y":916,"turn":172},{"x":836,"y":124,"turn":26},{"x":936,"y":184,"turn":208},
    {"x":796,"y":204,"turn":23},{"x":144,"y":896,"turn":0},{"x":104,"y":976,"turn":17},
    {"x":284,"y":1016,"turn":200},{"x":1116,"y":936,"turn":0},{"x":1176,"y":1016,"turn":6},
    {"x":1056,"y":1036,"turn":352}
  ]}
]}
