{
  "dedication":"To Eleanor, with all my love\nevery hour is yours\n14 June 2027 ♥",
  "back":{"diameter":38000,"rim":1000,"metal":"rose_gold","areas":[
    {"id":1,"kind":"window","centre":{"x":0,"y":0},"width":16400,"shape":"round","length":9000,"tilt":0},
    {"id":2,"kind":"serial","centre":{"x":0,"y":-15300},"width":1800,"shape":"curved","length":10000,"tilt":0},
    {"id":3,"kind":"screw","centre":{"x":7650,"y":13250},"width":2000,"shape":"round","length":9000,"tilt":0},
    {"id":4,"kind":"screw","centre":{"x":15300,"y":0},"width":2000,"shape":"round","length":9000,"tilt":0},
    {"id":5,"kind":"screw","centre":{"x":7650,"y":-13250},"width":2000,"shape":"round","length":9000,"tilt":0},
    {"id":6,"kind":"screw","centre":{"x":-7650,"y":-13250},"width":2000,"shape":"round","length":9000,"tilt":0},
    {"id":7,"kind":"screw","centre":{"x":-15300,"y":0},"width":2000,"shape":"round","length":9000,"tilt":0},
    {"id":8,"kind":"screw","centre":{"x":-7650,"y":13250},"width":2000,"shape":"round","length":9000,"tilt":0}
  ]},
  "guides":[
    {"id":1,"course":{"arc":{"radius":15300,"bearing":0}},"length":45000},
    {"id":2,"course":{"arc":{"radius":11100,"bearing":0}},"length":30000},
    {"id":3,"course":{"arc":{"radius":11100,"bearing":180}},"length":30000}
  ],
  "limits":{"least_height":1000,"clearance":300,"cut_width":150},
  "tallest":2400,
  "style":"even",
  "approval":{"name":"Ann Lee","at":"2027-03-01T09:00:00.000252Z","fingerprint":"84b83c9b8541b72a92d71e551618acc11c337810a830f259ec3074958470cd1a"}
}
