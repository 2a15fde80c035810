// A picture of a container, in its own shape and color.
import ../../share/labels { Color, Shape }

pub view Drawing(shape: Shape, color: Color) {
  <svg
    class="drawing"
    viewBox="0 0 64 64"
    fill={color.paint}
    role="img"
    aria-label="{color.title} {shape.name}"
  >
    match shape {
      :tub => <Tub/>
      :jar => <Jar/>
      :bottle => <Bottle/>
      :carton => <Carton/>
      :cup => <Cup/>
      :bag => <Bag/>
    }
  </svg>
}

view Tub() {
  <g class="tub">
    <path class="glass" d="M6 35h52l-3 24q-.5 4-5 4H14q-4.5 0-5-4z"/>
    <path class="contents" d="M11 45q10-4 21 0t21 0l-2 14H13z"/>
    <rect x="3" y="28" width="58" height="8" rx="3"/>
  </g>
}

view Jar() {
  <g class="jar">
    <path class="glass" d="M20 20h24v3q6 3 6 9v25q0 6-6 6H20q-6 0-6-6V32q0-6 6-9z"/>
    <rect class="contents" x="18" y="34" width="28" height="25" rx="3"/>
    <rect x="17" y="12" width="30" height="9" rx="2.5"/>
  </g>
}

view Bottle() {
  <g class="bottle">
    <path class="glass" d="M28 8h8v6q8 6 8 14v30q0 5-5 5H25q-5 0-5-5V28q0-8 8-14z"/>
    <rect x="20" y="33" width="24" height="19"/>
    <rect x="26.5" y="2" width="11" height="7" rx="2"/>
  </g>
}

view Carton() {
  <g class="carton">
    <path d="M16 23h32v38q0 2-2 2H18q-2 0-2-2z"/>
    <path class="glass" d="M21 5h22v6l5 12H16l5-12zm0 6h22"/>
    <circle class="glass" cx="32" cy="42" r="8"/>
  </g>
}

view Cup() {
  <g class="cup">
    <path class="glass" d="M15 29h34l-4 31q-.4 3-3 3H22q-2.6 0-3-3z"/>
    <path d="M16.4 40h31.2l-1.7 13H18.1z"/>
    <rect x="12" y="25" width="40" height="5" rx="2"/>
  </g>
}

view Bag() {
  <g class="bag">
    <path d="M16 20h32l5 14v27q0 2-2 2H13q-2 0-2-2V34z"/>
    <rect x="14" y="13" width="36" height="9" rx="2"/>
    <rect class="glass" x="22" y="38" width="20" height="13" rx="2"/>
  </g>
}
