.person { font-weight: 600; white-space: nowrap }

b {
  display: inline-block;
  width: 1.8em;
  border-radius: 50%;
  background: var(--tint);
  box-shadow: inset 0 0 0 1px var(--ink);
  color: var(--ink);
  font-size: 0.8em;
  line-height: 1.8;
  text-align: center;
  vertical-align: 0.08em;
}
