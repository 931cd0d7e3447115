td {
  position: relative;
  box-sizing: border-box;
  height: 28px;
  padding: 0;
  border: solid var(--rule);
  border-width: 0 1px 1px 0;
  background-color: color-mix(in srgb, var(--tone) var(--tint, 13%), var(--card));
  cursor: cell;
  transition: background-color 120ms, color 120ms;
}

/* A finger scrolls the sheet, unless it starts from a cell that's already selected. */
td[aria-selected="true"] { touch-action: none }

/* This is out of the flow, so that a long text can run over its neighbors. */
.content {
  position: absolute;
  inset: 0 auto 0 0;
  z-index: 2;
  display: flex;
  gap: 5px;
  align-items: center;
  box-sizing: border-box;
  min-width: 100%;
  padding: 0 9px;
  white-space: nowrap;
  pointer-events: none;
}

.text { overflow: hidden; text-overflow: ellipsis }
.blank, .zero { color: var(--muted-foreground); font-size: 11px }
.arrow { font-size: 10px; font-weight: 400; opacity: 0.8 }

.is-unmarked { --tint: 0% }
.is-heading { color: color-mix(in srgb, var(--tone) 70%, var(--foreground)); font-weight: 600 }
td.is-value:not(.lit) { --tone: var(--value); --tint: 9% }
td.is-total { --tone: var(--total); font-weight: 600 }
td.wrong { --tone: var(--bad); color: var(--bad) }
:is(.is-value, .is-total) .content { justify-content: end }

td.is-footnote {
  --tone: var(--footnote);
  border-right-color: transparent;
  font-size: 12.5px;
  font-style: italic;
}

td.of-which { border-style: dashed; font-style: italic }
td.part { --tone: var(--total) }
td.part.subtracted { --tone: var(--heading) }
td.lit { --tint: 32% }
td.lit.is-heading:not(.rival) { --tint: 100%; color: var(--card) }
td.rival { outline: 2px dashed var(--tone); outline-offset: -2px }

/* A lit heading's text may run on over cells that aren't lit, so it brings its own color. */
td.lit.is-heading:not(.rival) .content { background: var(--tone) }

.disputed {
  --stripe: color-mix(in srgb, var(--dispute) 18%, transparent);
  background-image: repeating-linear-gradient(135deg, transparent 0 5px, var(--stripe) 5px 10px);
}

.sign {
  display: inline-block;
  flex: none;
  width: 15px;
  border-radius: 50%;
  color: var(--muted-foreground);
  font-size: 11px;
  font-weight: 700;
  line-height: 15px;
  text-align: center;
}

.content .sign:not(:has(+ .sign)) { margin-right: auto }
.sign:is(.is-agrees, .is-within_rounding) { color: var(--good) }
.sign.is-counted_twice { font-size: 9px }
.sign:is(.is-differs, .is-counted_twice) { background: var(--bad); color: var(--card) }
.accepted .sign.is-differs { background: var(--muted-foreground) }
.sign.ok { font-size: 9px }
.sign.minus { background: var(--heading); color: var(--card) }
.sign.undecided { background: var(--dispute); color: var(--card) }
