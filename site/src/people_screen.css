.person { display: flex; align-items: center; gap: .7rem; padding-block: .3rem }
.person div { display: grid }
.person small { font-weight: 400 }
