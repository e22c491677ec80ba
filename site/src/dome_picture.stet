// The dome on its mountain, with shutters that slide apart.

const stars = [(14, 22), (28, 9), (97, 12), (108, 34), (8, 48), (80, 5), (113, 58)]

pub view DomePicture(is_open: Bool) {
  <svg class="dome" class.is-open={is_open} viewBox="0 0 120 100" aria-hidden="true">
    for i, (x, y) in stars key i { <circle class="star" cx="{x}" cy="{y}" r="1.1"/> }
    <path class="shell-plate" d="M24 62 A36 40 0 0 1 96 62 Z M28 62 H92 V88 H28 Z"/>
    <path class="slit" d="M50 62 V23 Q60 19 70 23 V62 Z"/>
    <path class="tube" d="M55 62 V40 H65 V62 M53 40 H67"/>
    <path class="shutter left" d="M50 62 V23 Q55 21 60 21 V62 Z"/>
    <path class="shutter right" d="M70 62 V23 Q65 21 60 21 V62 Z"/>
    <path d="M2 98 L20 88 H100 L118 98 M55 88 V76 H65 V88"/>
  </svg>
}
