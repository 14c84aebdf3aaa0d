<svg xmlns="http://www.w3.org/2000/svg" width="520" height="520" fill="#dfe4ff">
  <circle cx="246" cy="136" r="0.9" opacity="0.4"/>
  <circle cx="488" cy="70" r="0.6" opacity="0.3"/>
  <circle cx="268" cy="242" r="0.7" opacity="0.4"/>
  <circle cx="484" cy="490" r="1.1" opacity="0.4"/>
  <circle cx="157" cy="240" r="0.7" opacity="0.4"/>
  <circle cx="402" cy="18" r="0.6" opacity="0.2"/>
  <circle cx="46" cy="311" r="0.6" opacity="0.3"/>
  <circle cx="487" cy="399" r="1.1" opacity="0.3"/>
  <circle cx="458" cy="140" r="0.9" opacity="0.2"/>
  <circle cx="39" cy="142" r="1.1" opacity="0.2"/>
  <circle cx="267" cy="449" r="0.9" opacity="0.3"/>
  <circle cx="398" cy="362" r="1.1" opacity="0.4"/>
  <circle cx="240" cy="347" r="0.6" opacity="0.3"/>
  <circle cx="170" cy="337" r="0.6" opacity="0.4"/>
  <circle cx="219" cy="276" r="0.9" opacity="0.2"/>
  <circle cx="67" cy="496" r="1.1" opacity="0.2"/>
  <circle cx="355" cy="71" r="1.1" opacity="0.2"/>
  <circle cx="23" cy="303" r="1.1" opacity="0.3"/>
  <circle cx="124" cy="48" r="0.6" opacity="0.3"/>
  <circle cx="341" cy="288" r="0.7" opacity="0.2"/>
  <circle cx="320" cy="10" r="0.6" opacity="0.2"/>
  <circle cx="35" cy="205" r="1.1" opacity="0.3"/>
  <circle cx="272" cy="162" r="0.6" opacity="0.3"/>
  <circle cx="324" cy="371" r="0.7" opacity="0.3"/>
  <circle cx="388" cy="474" r="1.1" opacity="0.4"/>
  <circle cx="108" cy="280" r="1.1" opacity="0.4"/>
  <circle cx="246" cy="311" r="1.1" opacity="0.3"/>
  <circle cx="313" cy="350" r="0.6" opacity="0.3"/>
  <circle cx="325" cy="23" r="1.1" opacity="0.4"/>
  <circle cx="139" cy="64" r="0.9" opacity="0.3"/>
</svg>
