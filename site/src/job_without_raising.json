{
  "dedication":"J.R.W.\nHappy 50th, Dad\n14th June 2027",
  "back":{"diameter":34000,"rim":1000,"metal":"steel","areas":[
    {"id":2,"kind":"serial","centre":{"x":0,"y":-7000},"width":1800,"shape":"straight","length":10000,"tilt":0,"ends":"square"},
    {"id":3,"kind":"screw","centre":{"x":9617,"y":9617},"width":2000,"shape":"round","length":9000,"tilt":0,"ends":"round"},
    {"id":4,"kind":"screw","centre":{"x":9617,"y":-9617},"width":2000,"shape":"round","length":9000,"tilt":0,"ends":"round"},
    {"id":5,"kind":"screw","centre":{"x":-9617,"y":-9617},"width":2000,"shape":"round","length":9000,"tilt":0,"ends":"round"},
    {"id":6,"kind":"screw","centre":{"x":-9617,"y":9617},"width":2000,"shape":"round","length":9000,"tilt":0,"ends":"round"}
  ]},
  "guides":[
    {"id":1,"course":{"arc":{"radius":13000,"bearing":0}},"length":21000},
    {"id":2,"course":{"straight":{"x":0,"y":3200}},"length":24000},
    {"id":3,"course":{"straight":{"x":0,"y":-1400}},"length":24000},
    {"id":4,"course":{"arc":{"radius":13000,"bearing":180}},"length":21000}
  ],
  "holds":[],
  "limits":{"least_height":1000,"clearance":300,"cut_width":150},
  "tallest":2400,
  "style":"even",
  "approval":{"name":"Tom","at":"2027-03-01T09:00:00.000252Z","fingerprint":"8f9e3a01ed34b0b21fc3eb8c07416c8cf9e667fbe9a9e0fa1fb4b9ef9e802f14"}
}
