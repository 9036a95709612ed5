// The two clocks. Hers is an apple, and theirs is a flower whose face shows how the day is going.
import ../rules/timetable { Verdict }

const petal_colors: List<Literal> = [
  "#ff8fb8", "#ffa35c", "#ffd43b", "#7fdc8e", "#5cc4f5", "#b392ff",
]

pub view AppleClock(seconds: Int) {
  <svg class="clock" viewBox="-110 -116 220 226" aria-hidden="true">
    <path class="stalk" d="M0 -82 Q-2 -100 -12 -109"/>
    <path class="leaf" d="M1 -90 Q14 -118 48 -108 Q36 -82 1 -90Z"/>
    <path
      class="apple"
      d="M0 -82 C42 -104 102 -84 102 -12 C102 56 62 106 26 102 Q0 96 -26 102 C-62 106 -102 56 -102 -12 C-102 -84 -42 -104 0 -82Z"
    />
    <path class="shine" d="M-88 -30 Q-84 -60 -62 -73"/>
    <Dial seconds={seconds} mood={:comfortable}/>
  </svg>
}

pub view FlowerClock(seconds: Int, mood: Verdict) {
  <svg class="clock" viewBox="-110 -116 220 226" aria-hidden="true">
    for petal in 0..12 {
      <circle
        class="petal"
        cy="-82"
        r="24"
        transform="rotate({petal * 30})"
        fill={petal_colors[petal % petal_colors.size]}
      />
    }
    <Dial seconds={seconds} mood={mood}/>
  </svg>
}

view Dial(seconds: Int, mood: Verdict) {
  <circle class="dial" r="75"/>
  for hour in 1..=12 {
    <text transform="rotate({hour * 30}) translate(0 -61) rotate({-hour * 30})">"{hour}"</text>
  }
  for side in [-1, 1] {
    <circle class="cheek" cx={side * 33} cy="12" r="9"/>
    <ellipse class="eye" cx={side * 21} cy="-12" rx="4.5" ry="6.5"/>
  }
  match mood {
    :comfortable => <path class="mouth smile" d="M-18 24 Q0 44 18 24"/>
    :tight => <path class="mouth wince" d="M-16 31 q5 -6 11 0 t11 0 t10 0"/>
    :broken_booking | :missed => <path class="mouth frown" d="M-16 37 Q0 19 16 37"/>
  }

  // The angles grow past a full turn, so that a hand never swings backward through twelve.
  <line class="hand hour" y2="-36" style.rotate="{F64(seconds) / 120.0}deg"/>
  <line class="hand minute" y2="-52" style.rotate="{F64(seconds) / 10.0}deg"/>
  <line class="second" y1="12" y2="-56" style.rotate="{seconds % 60 * 6}deg"/>
  <circle class="pin" r="6"/>
}
