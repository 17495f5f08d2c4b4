fn hides(attributes: Str) -> Bool { is_none(document.read("<svg {attributes}/>")[0]) }

test hides {
  `display=" none "`                               => true
  `style="opacity:0.5; DISPLAY : None;"`           => true
  `display="inline" style="display:none"`          => true
  `display="none" style="fill:red;display:"`       => true
  `style="display:none !important;display:inline"` => true
  `style="/* ; */display:/* off */none"`           => true
  `style="font-family:'a(';display:none"`          => true
  `visibility="hidden" opacity="0"`                => false
  `display="none" style="display:inline"`          => false
  `style="display:none;display:inline"`            => false
  `style="-app-display:none;fill:none"`            => false
  `style="/*;display:none;*/"`                     => false
  `style="font-family:'a;display:none;'"`          => false
  `style='font-family:"a;display:none;"'`          => false
  `style="fill:url(a;display:none;)"`              => false
}
