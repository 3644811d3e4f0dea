.talk { display: grid; align-items: center; min-height: 2.9rem; padding-bottom: 6px; }
.talk p { margin: 0; padding: 5px 16px; line-height: 1.25; text-align: center; }
.aside { font: italic 1.1rem var(--font-story); }

.speech {
  position: relative;
  border: var(--outline);
  border-radius: 20px;
  background: white;
  font-size: 1.02rem;
  animation: appear 0.25s;
}

/* The bubble's tail points at the door that was knocked on. */
.speech::after {
  content: "";
  position: absolute;
  bottom: -10px;
  left: calc((var(--door) + 0.5) * 100% / 6);
  width: 16px;
  height: 16px;
  border: solid var(--ink);
  border-width: 0 3px 3px 0;
  background: linear-gradient(-45deg, white 60%, transparent 60%);
  rotate: 45deg;
}

.door-0 { --door: 0; }
.door-1 { --door: 1; }
.door-2 { --door: 2; }
.door-3 { --door: 3; }
.door-4 { --door: 4; }
.door-5 { --door: 5; }

.doors { container-type: inline-size; display: grid; grid-template-columns: repeat(6, minmax(0, 1fr)); }
.door { display: block; padding: 0; border-radius: 0; background: none; cursor: pointer; }
.door :global(.house) { display: block; width: 100%; height: auto; transition: scale 0.15s; }
.door:hover :global(.house) { scale: 1.04; }

/*
A door is a sixth of the street, or 16.67cqw. The longest words on it, "Agnes cruel → petty", are
about 10 ems wide, so they fit at up to 1.58cqw, with half an em to spare.
*/
.plate {
  --size: 0.88rem;
  position: relative;
  display: flex;
  justify-content: center;
  padding: 3px 0;
  border-top: var(--outline);
  background: #e3d5b5;
  font-size: min(var(--size), 1.58cqw);
  line-height: 1.26rem;
  white-space: nowrap;
}

.habit { padding: 0 4px; border-radius: 4px; }
.promised { margin-left: 3px; background: var(--yellow); }

/* Below 1200. There's room for a reply of two lines, so that the doors stay under a finger. */
@media (width < 1200px) {
  .plate { --size: 0.72rem; line-height: 1.05rem; }
  .talk { min-height: 3.4rem; }
  .talk .speech { padding-block: 2px; font-size: 0.95rem; line-height: 1.2; }
}

/* Phone. A reply may take three lines, and the habit goes under the name. */
@media (width < 720px) {
  .talk { min-height: 4.2rem; }
  .talk .speech { padding-inline: 10px; font-size: 0.86rem; }
  .speech::after { margin-left: -8px; }
  .plate { flex-direction: column; align-items: center; font-size: 0.72rem; line-height: 1.2; }

  /* "cruel → petty" is about 6 ems wide, so it fills the door at 2.74cqw. */
  .habit { margin: 0; padding: 0 1px; font-size: min(0.68rem, 2.74cqw); }
}
