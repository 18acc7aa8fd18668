@import "stet/look";

@palette { color: #f0b040; gray: warm }

#arena { width: 920px; height: 450px }
