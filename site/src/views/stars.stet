import icons { Icon }
import ../rules/crossing { Stars }

pub view StarRow(stars: Stars) {
  <span class="stars" role="img" aria-label="{stars} of 3 stars">
    for star in 1..=3 {
      <span class.won={star <= stars}><Icon name={icons.star}/></span>
    }
  </span>
}
