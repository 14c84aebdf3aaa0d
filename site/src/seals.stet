import icons { Icon }

pub view Seals(count: Int) {
  <span class="seals" role="img" aria-label="{count} of 3 seals">
    for seal in 0..3 {
      <Icon class={if seal < count { "seal earned" } else { "seal" }} name={icons.star}/>
    }
  </span>
}
