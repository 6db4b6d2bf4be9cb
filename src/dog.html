<filter id="soft" filterUnits="userSpaceOnUse" x="-20" y="-20" width="240" height="240"><feGaussianBlur stdDeviation="4"/></filter>
<path id="chest" d="M60,120C52,146 34,164 28,200H172C166,164 148,146 140,120Z"/>
<path id="head" d="M100,26C128,26 147,42 149,74C151,98 148,116 135,132C130,152 118,162 100,162C82,162 70,152 65,132C52,116 49,98 51,74C53,42 72,26 100,26Z"/>
<path id="left-ear" d="M74,31C54,25 36,34 25,56C15,77 16,104 29,118C40,127 51,112 55,94C59,74 58,50 74,31Z"/>
<path id="right-ear" d="M126,31C146,25 164,34 175,56C185,77 184,104 171,118C160,127 149,112 145,94C141,74 142,50 126,31Z"/>
<g id="dog"><use href="#chest"/><use href="#head"/><use href="#left-ear"/><use href="#right-ear"/></g>
<clipPath id="on-dog"><use href="#chest"/><use href="#head"/><use href="#left-ear"/><use href="#right-ear"/></clipPath>
<g id="lighting">
  <g filter="url(#soft)">
    <path d="M58,128Q70,168 100,169Q130,168 142,128M66,44Q58,80 54,116M134,44Q142,80 146,116" fill="none" stroke="#000" stroke-width="8" opacity=".28"/>
    <path d="M88,86Q76,102 72,124M112,86Q124,102 128,124" fill="none" stroke="#000" stroke-width="4" opacity=".2"/>
    <path d="M100,42V104M44,46Q30,62 29,88M156,46Q170,62 171,88" fill="none" stroke="#fff" stroke-width="13" stroke-linecap="round" opacity=".12"/>
  </g>
  <g fill-opacity=".12" stroke="#000" stroke-opacity=".35"><use href="#left-ear"/><use href="#right-ear"/></g>
  <path d="M54,114Q58,124 65,132C70,152 82,162 100,162C118,162 130,152 135,132Q142,124 146,114" fill="none" stroke="#000" stroke-opacity=".3"/>
</g>
<g id="mouth">
  <path d="M83,143Q100,166 117,143L100,136Z" fill="#3a1c1e"/>
  <path d="M91,143Q100,138 109,143C111,165 89,165 91,143Z" fill="#e08791"/>
  <path d="M100,143V153" stroke="#bd6270" stroke-linecap="round"/>
  <path d="M100,126V136M74,134C80,147 95,145 100,136C105,145 120,147 126,134" fill="none" stroke="#1c1314" stroke-width="1.8" stroke-linecap="round"/>
</g>
<g id="nose">
  <path d="M100,106C111,106 117,109 116,116C115,123 106,129 100,129C94,129 85,123 84,116C83,109 89,106 100,106Z" stroke="#000" stroke-opacity=".4"/>
  <path d="M89,117a4,3 20 1 1 7,3ZM111,117a4,3 -20 1 0 -7,3Z" fill="#000" opacity=".6"/>
  <ellipse cx="100" cy="110" rx="8" ry="2" fill="#fff" opacity=".3"/>
</g>
<g id="eye">
  <circle r="7.5" stroke="#171213" stroke-width="1.8"/>
  <circle r="4" fill="#0b090a"/>
  <circle cx="-2.4" cy="-2.6" r="1.8" fill="#fff"/>
</g>
