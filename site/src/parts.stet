// Small pieces that several screens draw.
import icons { Icon }
import ../../share/weather { Measure }

pub view MeasureIcon(measure: Measure) {
  <Icon name={if measure is :wind { icons.wind } else { icons.droplets }}/>
}

pub view NumberField(label: Str, unit: Str, ...input) {
  <div>
    <label>
      {label}
      <span class="input">
        <input inputmode="decimal" autocomplete="off" aria-label={label} .../><span>{unit}</span>
      </span>
    </label>
  </div>
}

// A reason, in its author's own words.
pub view Quote(reason: Str, author: Str) {
  <figure class="quote"><blockquote>{reason}</blockquote><figcaption>{author}</figcaption></figure>
}

pub view FormButtons(accept: Str, on.cancel) {
  <footer>
    <button type="button" on.click={on.cancel()}>"Cancel"</button>
    <button class="primary">{accept}</button>
  </footer>
}
