@import "stet/look";
@import "./styles/tones.css";
@import "./styles/page.css";
@import "./styles/diagram.css";
@import "./styles/clauses.css";
@import "./styles/lists.css";
@import "./styles/budget.css";
@import "./styles/forms.css";
@import "./styles/phone.css";
@import "./styles/print.css";

/* This is the red of murram, the laterite gravel on Kenya's rural roads. */
@palette { color: #a8431c; gray: warm }

:root {
  --font-size: 15px;
  --radius: 6px;
  --paper: light-dark(#f7f3ec, #0f0d0b);
}
