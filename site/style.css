@import "stet/look";

@palette { color: #e9b44c; gray: warm }

body { background: #171526 }

main, canvas { position: fixed; inset: 0; width: 100%; height: 100% }

canvas { touch-action: none; cursor: pointer; user-select: none; -webkit-user-select: none }
