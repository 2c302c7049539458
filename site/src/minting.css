.mint {
  padding: 0.6rem 0.7rem;
  border: 1px solid var(--hairline);
  border-radius: 1rem;
  background: #0d0907b0;
  outline: none;
  /* This leaves room in the window for a complaint. */
  scroll-margin-bottom: 2.4rem;
}

header { display: flex; align-items: center; gap: 0.4rem; }
header div { flex: 1; padding-left: 0.3rem; white-space: nowrap; }
header button { align-self: start; }
canvas { width: 4.4rem; filter: drop-shadow(0 2px 1px #000c); }
h2 { font-size: 1.1rem; }
output { color: var(--spark); font-size: 1.05rem; font-variant-numeric: tabular-nums; }

form { display: grid; grid-template-columns: repeat(40, minmax(0, 1fr)); gap: 0.2rem 0; align-items: end; margin-top: 0.3rem; }
label { grid-column: span 12; display: grid; gap: 0; margin: 0 0.3rem 0 0; font-size: 0.75rem; font-weight: 400; color: var(--muted-foreground); }
select, .name input { width: 100%; min-width: 0; height: 2.1rem; min-height: 0; padding-block: 0; padding-left: 0.4rem; color: var(--foreground); }
select { appearance: auto; padding-inline: 0.15rem 0; background-image: none; }
.size { grid-column: 1 / -1; display: flex; flex-flow: row; align-items: center; margin: 0; }
.size span { width: 4rem; }
.size input { flex: 1; min-width: 0; height: 1.6rem; min-height: 0; }
.size b { width: 3.6rem; font-size: 0.85rem; font-weight: 400; color: var(--foreground); text-align: right; }
.edge { grid-column: span 15; }
label.emblem { grid-column: span 13; margin-right: 0; }
.value { grid-column: span 8; }
.hole { grid-column: span 5; justify-items: center; }
.hole input { width: 1.3rem; height: 1.3rem; margin: 0.4rem 0; }
.name { grid-column: span 17; }
form button { grid-column: span 10; place-self: end stretch; width: 100%; height: 2.1rem; min-height: 0; padding: 0; }

p { margin: 0.3rem 0 0; font-size: 0.8rem; line-height: 1.25; }
p:empty { margin: 0; }

/* An iPhone zooms in on a field with smaller letters, which would hide the counter. */
@media (pointer: coarse) {
  select, .name input { font-size: 16px; }
}

/* Where there's room, the faces are large enough to read. */
@media (width > 960px) and (height >= 600px) {
  header { flex-wrap: wrap; }
  header div { order: -1; display: flex; flex: 0 0 80%; align-items: baseline; justify-content: space-between; padding: 0; }
  header button { order: -1; margin-left: auto; }
  canvas { width: 7.6rem; margin-inline: auto; }
}
