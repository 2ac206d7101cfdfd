// A drawing of an orchid's flower, which stands for a kind wherever that's named.
import ../../src/state { Color }

pub view Bloom(color: Color) {
  <svg class="bloom bloom-{color.name}" viewBox="-50 -50 100 100" aria-hidden="true">
    for angle in [0, 135, -135] {
      <path class="sepal" d="M0 0C-19-12-15-38 0-48C15-38 19-12 0 0Z" transform="rotate({angle})"/>
    }
    for angle in [74, -74] {
      <path class="petal" d="M0 0C-30-14-24-48 0-48C24-48 30-14 0 0Z" transform="rotate({angle})"/>
      <path class="vein" d="M0-8V-36M-2-10L-9-32M2-10L9-32" transform="rotate({angle})"/>
    }
    <path class="lip" d="M0 0C-9-3-17 5-9 12C-15 22-8 33 0 35C8 33 15 22 9 12C17 5 9-3 0 0Z"/>
    <ellipse class="column" rx="5.5" ry="7"/>
  </svg>
}
