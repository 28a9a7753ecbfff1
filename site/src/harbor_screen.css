.string { gap: 0.15rem 0.75rem }
.string small { white-space: nowrap }
.links { display: inline-flex; align-items: center }
.links > span {
  width: 1.35rem;
  height: 0.8rem;
  margin-inline-end: -0.2rem;
  border: 2.5px solid currentColor;
  border-radius: 0.4rem;
}
.links > .success { color: color-mix(in oklab, var(--success) 70%, var(--background)) }
.links > .danger { background: currentColor }
.links > .unknown { color: var(--input) }
.links > .gap { border: 2px dotted var(--destructive) }
.boat { margin-inline-start: 0.6rem; font-weight: normal }
