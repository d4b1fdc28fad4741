import ../picture/measures { rotation }
import ../rules/grid { Heading }

// A chalk arrow, or a level line if it points nowhere.
pub view Arrow(heading: Heading?) {
  <svg class="chalk arrow" viewBox="-24 -24 48 48" aria-hidden="true">
    if heading is some(way) {
      <path d="M0 17 Q2 2 0 -16 M-10 -5 Q-4 -10 0 -17 Q5 -9 11 -5" transform={rotation(way)}/>
    } else {
      <path d="M-12 1 q6 -4 12 -1 t12 -1" opacity="0.6"/>
    }
  </svg>
}
