.gauge { display: grid; flex: 1 1 9rem; gap: .3rem; align-content: start }
.gauge p { margin: 0; font-size: .92rem; white-space: nowrap }
.gauge p span { color: var(--muted-foreground) }
.pips { display: flex; gap: .2rem }
.pips span { flex: 1; height: .8rem; border-radius: .4rem; background: var(--border); transition: background .5s }
.pips .filled { background: var(--tone) }

.tone-balance { --tone: #3f9a68 }
.tone-danger { --tone: #d9482f }
.tone-holding { --tone: var(--holding) }
.tone-alone { --tone: var(--alone) }
