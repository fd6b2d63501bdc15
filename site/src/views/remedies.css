.remedy { --gap: 0.4rem }

.signs {
  display: grid;
  gap: 0.3rem;
  width: 100%;
  margin: 0;
  padding: 0;
  list-style: none;
  font-size: 0.9rem;
}

.signs li {
  display: flex;
  flex-wrap: wrap;
  align-items: center;
  justify-content: end;
  gap: 0.2rem 0.4rem;
  margin: 0;
}

.signs time { width: 5.6rem }
.what { flex: 1 1 11rem; overflow-wrap: anywhere }
.signs b { margin-inline: 0.5rem; font-variant-numeric: tabular-nums }
