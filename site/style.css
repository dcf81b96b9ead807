@import "stet/look";

@palette { color: #ffb347 }

.yard { display: grid; height: 100dvh }
