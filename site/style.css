@import "stet/look";

@palette { color: #19b8a6 }

main {
  position: fixed;
  inset: 0;
  overflow: hidden;
  background: #2a0f26;
}

.stage {
  position: absolute;
  inset: 0;
  width: 100%;
  height: 100%;
  touch-action: none;
  user-select: none;
  -webkit-user-select: none;
  -webkit-tap-highlight-color: transparent;
}
