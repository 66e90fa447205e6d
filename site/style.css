@import "stet/look";
@import "./styles/frame.css";
@import "./styles/toolbox.css";
@import "./styles/map.css";
@import "./styles/timeline.css";
@import "./styles/panel.css";
@import "./styles/list.css";
@import "./styles/narrow.css";

@palette { color: #3f7a3a; gray: warm }

:root {
  --font-size: 14px;
  --font-heading: "Iowan Old Style", "Palatino Linotype", Palatino, Georgia, "Liberation Serif", serif;
  --paper: light-dark(#faf6ec, #1d1c18);
  --sheet: light-dark(#fffdf7, #26241f);
  --rule: light-dark(#e4dcc8, #3b382f);
  --lawn: light-dark(#cfdfab, #2b3a26);
  --conflict: light-dark(#c92f22, #ff7a6b);
  --repeat: light-dark(#a96400, #f2b13f);
  --frost: light-dark(#2f6d9e, #8cc2ec);
}

/* Each family has one hue, wherever its crops appear. */
[class*="family-"] {
  --tint: light-dark(oklch(0.89 0.075 var(--hue)), oklch(0.42 0.075 var(--hue)));
  --shade: light-dark(oklch(0.6 0.13 var(--hue)), oklch(0.72 0.12 var(--hue)));
}
.family-beet { --hue: 350 }
.family-cabbage { --hue: 205 }
.family-carrot { --hue: 60 }
.family-daisy { --hue: 128 }
.family-grass { --hue: 108 }
.family-legume { --hue: 255 }
.family-mint { --hue: 165 }
.family-nightshade { --hue: 25 }
.family-onion { --hue: 305 }
.family-own { --hue: 280 }
.family-squash { --hue: 90 }

.tone-conflict { --tone: var(--conflict) }
.tone-repeat { --tone: var(--repeat) }
.tone-frost { --tone: var(--frost) }
