// A blank slab of clay, lit from the upper left.

pub view Slab(width: Int, height: Int) {
  <filter id="clay" x="-5%" y="-5%" width="110%" height="110%" color-interpolation-filters="sRGB">
    // Slow noise bends the outline, as a hand would.
    <feTurbulence type="fractalNoise" baseFrequency="0.011" numOctaves="3" seed="4" result="lumps"/>
    <feDisplacementMap
      in="SourceGraphic"
      in2="lumps"
      scale="16"
      xChannelSelector="R"
      yChannelSelector="G"
    />
    <feGaussianBlur stdDeviation="0.6" result="slab"/>
    // Fine noise, lit from the side, is the grain.
    <feTurbulence type="fractalNoise" baseFrequency="0.03" numOctaves="5" seed="9"/>
    <feDiffuseLighting surfaceScale="1.5" diffuseConstant="1.13">
      <feDistantLight azimuth="235" elevation="58"/>
    </feDiffuseLighting>
    <feComposite in2="slab" operator="arithmetic" k1="1" result="grained"/>
    // A shadow inside the edge rounds it like a pillow.
    <feGaussianBlur in="slab" stdDeviation="15"/>
    <feOffset dx="-5" dy="-8" result="face"/>
    <feFlood flood-color="#4a230b" flood-opacity="0.9"/>
    <feComposite in2="face" operator="out"/>
    <feComposite in2="grained" operator="atop"/>
  </filter>
  <rect
    x="14"
    y="14"
    width={width - 28}
    height={height - 28}
    rx="62"
    fill="#dba46f"
    filter="url(#clay)"
  />
}

// What's drawn in here looks pressed into the clay, since its lower edges catch the light.
pub view Pressed(children: view()) {
  <filter id="pressed">
    <feDropShadow dx="0.7" dy="1.1" stdDeviation="0.25" flood-color="#ffe2b8" flood-opacity="0.85"/>
  </filter>
  <g filter="url(#pressed)" color="#47240e" fill="currentColor">children()</g>
}
