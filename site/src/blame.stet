// Whom this version blames, between the buttons that turn the wheel by a notch.
import icons { Icon }
import ./captions { names }
import ./icon_button { IconButton }
import ./turning
import ./verdict { blamed }

pub view Blame() {
  live culprits = blamed(turning.version)

  <div class="blame">
    <IconButton label="Begin a day earlier" on.click={turning.turn_by(-1)}>
      <Icon name={icons.arrow_left}/>
    </IconButton>
    <p aria-live="polite">
      "This version blames " <b>{names(@culprits)}</b>
      if @culprits.size == 1 { " alone." } else { "." }
    </p>
    <IconButton label="Begin a day later" on.click={turning.turn_by(1)}>
      <Icon name={icons.arrow_right}/>
    </IconButton>
  </div>
}
