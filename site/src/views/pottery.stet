// A lid and a bowl, to draw inside an <svg>. The origin of each is the middle of its rim, so a lid
// that's drawn in the same place as a bowl sits on it.

pub view Lid(mark: Str) {
  <g class="lid">
    <path class="glaze" d="M-4-18C-3-21-7-22-7-25Q0-30 7-25C7-22 3-21 4-18Z"/>
    <path class="glaze" d="M-29 0V-3C-22-14-12-19 0-19S22-14 29-3V0Z"/>
    <path class="shade" d="M29-3C22-14 12-19 0-19C10-17 17-11 20-3Z"/>
    <path class="shade" d="M-29 0V-3H29V0Z"/>
    <path class="gleam" d="M-20-8Q-16-13-11-14.5"/>
    <text y="-5">{mark}</text>
  </g>
}

pub view Bowl(mark: Str) {
  <g class="bowl">
    <path class="foot" d="M-12 29H12L13 36H-13Z"/>
    <path class="glaze" d="M-29 0C-29 17-20 32 0 32S29 17 29 0Z"/>
    <path class="shade" d="M29 0C29 17 20 32 0 32C15 28 22 15 22 0Z"/>
    <path
      class="slip"
      d="M-29 0H29L28.7 4Q24 8 19 4Q14 8 9.5 4Q5 8 0 4Q-5 8-9.5 4Q-14 8-19 4Q-24 8-28.7 4Z"
    />
    <path class="gleam" d="M-22 11Q-20 19-15 23"/>
    <text y="23">{mark}</text>
  </g>
}
