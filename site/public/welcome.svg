<svg xmlns="http://www.w3.org/2000/svg" viewBox="0 0 368 132">
  <rect width="14" height="132" rx="5" fill="#6b5238"/>
  <polygon fill="#3f7d52" points="26,0 35,0 36,12 33,24 43,36 41,48 37,60 39,72 45,84 56,96 74,108 45,120 37,132 26,132"/>
  <polygon fill="#3f7d52" points="82,0 89,0 91,12 93,24 109,36 112,48 115,60 112,72 106,84 89,96 83,108 83,120 83,132 82,132"/>
  <polygon fill="#3f7d52" points="123,0 125,0 125,12 127,24 127,36 128,48 142,60 144,72 141,84 132,96 124,108 124,120 124,132 123,132"/>
  <polygon fill="#9a6aa8" points="152,0 159,0 162,12 165,24 179,36 184,48 179,60 183,72 192,84 213,96 208,108 161,120 153,132 152,132"/>
  <polygon fill="#9a6aa8" points="221,0 245,0 242,12 243,24 227,36 223,48 222,60 222,72 222,84 222,96 226,108 243,120 230,132 221,132"/>
  <polygon fill="#d9a326" points="253,0 301,0 303,12 296,24 267,36 262,48 257,60 257,72 258,84 258,96 262,108 293,120 301,132 253,132"/>
  <polygon fill="#d9a326" points="311,0 321,0 320,12 321,24 315,36 315,48 313,60 313,72 313,84 313,96 315,108 335,120 343,132 311,132"/>
  <polygon fill="#4a90c0" points="351,0 353,0 355,12 353,24 356,36 355,48 357,60 356,72 360,84 358,96 362,108 366,120 357,132 351,132"/>
  <path d="M20 30H368M20 90H368M20 114H368" stroke="#8a8378" stroke-dasharray="5 4"/>
</svg>
