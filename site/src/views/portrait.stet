// A small picture of each worker, drawn on a 40 by 40 disc.
import ../rules/mill { Worker }

type Style = cap | bun | scarf | curls | beard

table Face | style: Style | skin: Literal | hair: Literal | cloth: Literal {
  ada      | :bun         | "#f1c6a0"     | "#7a3b1d"     | "#3f6f8f"
  bram     | :cap         | "#e3ab83"     | "#3a2a20"     | "#5c6b4a"
  cleo     | :curls       | "#9a6542"     | "#221713"     | "#b5522f"
  dov      | :beard       | "#ecc29c"     | "#4a3222"     | "#6a5278"
  edie     | :scarf       | "#f4d0b0"     | "#b9b2a6"     | "#a63d4a"
  finn     | :curls       | "#f6cfae"     | "#c4642a"     | "#35696a"
  gwen     | :bun         | "#c68b5e"     | "#1f1a1a"     | "#b88a2a"
  hal      | :beard       | "#dba47c"     | "#d5d0c6"     | "#45506b"
  ivy      | :scarf       | "#855436"     | "#221713"     | "#3f7d58"
  jem      | :cap         | "#b27a50"     | "#221713"     | "#8a4a36"
  kit      | :bun         | "#f3cfb2"     | "#d9ac4c"     | "#7d4a68"
}

pub view Portrait(worker: Worker, ...svg) {
  face = Face.all[worker]
  <svg viewBox="0 0 40 40" aria-hidden="true" ...>
    <circle cx="20" cy="20" r="20" fill="#e4d5b4"/>
    <path d="M6.5 34.7Q9 28 20 28t13.5 6.7a20 20 0 0 1-27 0" fill={face.cloth}/>
    <ellipse cx="20" cy="20" rx="8.5" ry="10" fill={face.skin}/>
    <Hair face={face}/>
    <circle cx="16.7" cy="20" r="1.1" fill="#2b2018"/>
    <circle cx="23.3" cy="20" r="1.1" fill="#2b2018"/>
    <path d="M17.5 24.6q2.5 2 5 0" fill="none" stroke="#5b2a1c" stroke-linecap="round"/>
  </svg>
}

view Hair(face: Face) {
  match face.style {
    :cap => {
      <path d="M11 20v-5h18v5l-2-4H13z" fill={face.hair}/>
      <path d="M10 15q0-8 10-8t10 7l3 2.5H10z" fill={face.cloth}/>
    }
    :bun => {
      <circle cx="20" cy="7" r="4.2" fill={face.hair}/>
      <path d="M11 22q-2-13 9-13t9 13q-2-6-9-8-7 2-9 8" fill={face.hair}/>
    }
    :scarf => {
      <path d="M12 18q8-9 16 0v-5H12z" fill={face.hair}/>
      <path d="M10.5 24Q7 7 20 7t9.5 17Q29 13 20 13t-9.5 11M28 9l6-3-1 6z" fill={face.cloth}/>
    }
    :curls => for i, (x, y) in [(11, 17), (13, 12), (17, 9), (23, 9), (27, 12), (29, 17), (20, 11)]
        key i {
      <circle cx={x} cy={y} r="4" fill={face.hair}/>
    }
    :beard => {
      <path d="M11.3 19Q10 9 20 9t8.7 10Q27 13 20 13t-8.7 6" fill={face.hair}/>
      <path d="M11.5 20q0 13 8.5 13t8.5-13q-1.5 7-8.5 7t-8.5-7" fill={face.hair}/>
    }
  }
}
