// The book as a fjord. The boat is at the reader's bookmark, and the rest is in fog.
import ../../src/state { Bookmark }

pub view Fjord(bookmark: Bookmark, chapters: Bookmark) {
  live percent = 100 * bookmark / max(chapters, 1)

  <div class="fjord" aria-hidden="true" style.--read="{@percent}%">
    <Shore/>
    if bookmark < chapters { <div class="fog"></div> }
    <div class="course"><Boat/></div>
  </div>
}

view Shore() {
  <svg class="shore" viewBox="0 0 1200 200" preserveAspectRatio="xMinYMax slice">
    <circle class="sun" cx="250" cy="58" r="20"/>
    <path
      class="far"
      d="M0 96 70 52l44 30 52-40 90 62 74-30 62-44 80 66 66-26 74 34 84-66 70 52 52-22 80 44 86-70 70 50 56-28 90 46v50H0z"
    />
    <path
      class="snow"
      d="m166 42 30 21-17-3-12 10-11-9-15 0zm226-12 30 25-18-5-11 11-12-11-19 2zm304 8 28 21-17-3-11 10-12-9-16 3zm288 4 27 19-16-2-11 10-12-9-15 4z"
    />
    <path
      class="near"
      d="M0 84q50 6 110 44 70-22 130-8t110 14q70-44 140-26t120 28q80-30 150-16t120 10q70-44 150-28t170 18v40H0z"
    />
    for x in [52, 78, 300, 452, 478, 716, 930, 956, 1130] {
      <path class="house" d="M{x} 153v-11l9-8 9 8v11z"/>
    }
    <rect class="water" y="152" width="1200" height="48"/>
    <path
      class="ripples"
      d="M30 170h50m90 18h70m110-20h40m120 16h80m130-14h50m100 18h70m110-18h60"
    />
  </svg>
}

view Boat() {
  <svg class="boat" viewBox="0 0 64 60">
    <path class="sail" d="M30 6v36H9q8-22 21-36zm4 6q14 12 19 30H34z"/>
    <path class="hull" d="M31 2h2v43h27q-4 12-14 13H18Q8 57 4 45h27z"/>
    <path class="house" d="M33 1h13l-4 3.5 4 3.5H33z"/>
  </svg>
}
