<svg xmlns="http://www.w3.org/2000/svg" viewBox="-13 -15 26 26">
  <path d="M0-7C5-11.5 11.5-8 10.3 0 9.5 6.5 5 11.2 0 9.2-5 11.2-9.5 6.5-10.3 0-11.5-8-5-11.5 0-7" fill="#d9302c"/>
  <path d="M0-7Q0-14 7-14Q7-8 0-7" fill="#558544"/>
</svg>
