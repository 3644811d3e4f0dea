// A quarrel's best result. It's a star if no game could be quicker, and otherwise a heart.
import icons { Icon }

// A homemade quarrel's par takes a search, so it's passed in by callers that already have it.
pub data Medal { weeks: Int, par: Int }

fn Medal.is_perfect(self) -> Bool { @weeks == @par }

pub fn Medal.title(self) -> Text {
  if @is_perfect() { "Kind in a perfect {@weeks} weeks" } else { "Kind in {@weeks} weeks" }
}

pub view MedalIcon(medal: Medal) {
  live title = medal.title()

  <span
    class="medal"
    class.perfect={medal.is_perfect()}
    role="img"
    aria-label={@title}
    data-tip={@title}
  >
    <Icon name={if medal.is_perfect() { icons.star } else { icons.heart }}/>
  </span>
}
