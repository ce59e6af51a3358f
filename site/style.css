@import "stet/look";

@palette { color: #2fb596 }

body { margin: 0; background: #07151a }

.app { position: fixed; inset: 0; display: grid }

.stage { position: relative; overflow: hidden; touch-action: none; user-select: none }
.sheet { position: absolute; top: 0; left: 0; max-width: none; pointer-events: none; will-change: transform }

.artwork { position: absolute; width: 0; height: 0 }
.stamps { stroke-linecap: round; stroke-linejoin: round }
