@import "stet/look";

/* What several parts share comes first, so that a part's own sheet can override it. Within a sheet,
   the usual layout comes first, and then the changes for ever smaller screens. */
@import "./styles/page.css";
@import "./styles/figures.css";
@import "./styles/clipboard.css";

/* Each of these has the whole layout of the view of the same name, in src/views. */
@import "./styles/menu.css";
@import "./styles/report.css";
@import "./styles/gauges.css";
@import "./styles/toolbar.css";
@import "./styles/help.css";

@import "./styles/high_contrast.css";

@palette { color: #0f8f83 }
