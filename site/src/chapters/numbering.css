h2 { margin-top: .6rem }
.box { gap: .4rem; padding: .7rem }
