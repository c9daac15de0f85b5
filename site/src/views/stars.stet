import icons { Icon }
import ../rules/score { most_stars }

pub view Stars(count: Int) {
  <span class="stars" role="img" aria-label="{count} of {most_stars} stars">
    for at in 0..most_stars {
      <span class.earned={at < count}><Icon name={icons.star}/></span>
    }
  </span>
}
