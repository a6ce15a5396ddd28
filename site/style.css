@import "stet/look";

@palette { color: #e8a93a; gray: warm }

#bench { display: block; width: 860px; aspect-ratio: 1380 / 1180 }
