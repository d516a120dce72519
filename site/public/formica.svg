<svg xmlns="http://www.w3.org/2000/svg" width="260" height="260" fill="none" stroke="#fff" stroke-opacity="0.055" stroke-width="2">
  <defs><path id="b" d="M-34 14Q-8-24 4-22Q14-20 36 16Q36 24 26 17Q6-2 1-2Q-6-2-27 19Q-36 22-34 14Z"/></defs>
  <use href="#b" transform="translate(52 48) rotate(-25)"/>
  <use href="#b" transform="translate(188 70) rotate(115) scale(.8)"/>
  <use href="#b" transform="translate(100 168) rotate(200)"/>
  <use href="#b" transform="translate(214 208) rotate(40) scale(.7)"/>
  <path d="M122 92v20m-10-10h20M30 214v16m-8-8h16M232 132v12m-6-6h12"/>
</svg>
