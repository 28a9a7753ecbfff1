// Draws a mooring down the side of its list: a buoy, a picture for each position, and a sinker.
import ../../share/gear { Kind }

// Chain runs in from above and out below, so that the rows join up.
pub view Gear(kind: Kind, is_missing: Bool, ...div) {
  <div class="gear" class.missing={is_missing} aria-hidden="true" ...>
    <span class="links" class.heavy={kind is :chain}></span>
    if kind is not :chain {
      <svg viewBox="0 0 32 44">
        match kind {
          :shackle => {
            <path d="M10 35V27C3 22 3 4 16 4S29 22 22 27V35"/>
            <path d="M4 36H28M28 33V39"/>
          }
          :swivel => {
            <circle cx="16" cy="10" r="7"/>
            <circle cx="16" cy="34" r="7"/>
            <path d="M16 17V27M10 22H22"/>
          }
          else => <ellipse cx="16" cy="22" rx="13.5" ry="18"/>
        }
      </svg>
      <span class="links"></span>
    }
  </div>
}

pub view Buoy() {
  <div class="terminal" aria-hidden="true">
    <svg viewBox="0 0 80 56">
      <path class="sea" d="M0 40Q10 34 20 40T40 40T60 40T80 40V56H0Z"/>
      <circle class="eye" cx="40" cy="9" r="4"/>
      <circle class="float" cx="40" cy="32" r="19"/>
      <path class="band" d="M21.7 27H58.3A19 19 0 0 1 58.9 34H21.1A19 19 0 0 1 21.7 27Z"/>
      <path class="eye" d="M40 51V56"/>
    </svg>
  </div>
}

pub view Sinker() {
  <div class="terminal sinker" aria-hidden="true">
    <svg viewBox="0 0 80 44">
      <circle class="eye" cx="40" cy="7" r="5"/>
      <path class="block" d="M26 12H54L61 36H19Z"/>
      <path class="seabed" d="M0 32Q20 27 40 33T80 31V44H0Z"/>
    </svg>
  </div>
}
