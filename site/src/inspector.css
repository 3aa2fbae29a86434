.fields { display: flex; flex-wrap: wrap; align-items: baseline; gap: 0.4rem 1.25rem }

#name, select {
  width: auto;
  max-width: 12rem;
  height: auto;
  min-height: 0;
  padding-block: 0.1rem;
  padding-left: 0;
  border: 0;
  border-bottom: 1px solid var(--hairline);
  border-radius: 0;
  background-color: var(--background);
  box-shadow: none;
}
#name { min-width: 10rem; max-width: 100%; field-sizing: content }
#name:focus { border-color: var(--ink); outline: none }

.boxes { display: flex; flex-wrap: wrap; gap: 0 1.25rem }
label { display: flex; align-items: baseline; gap: 0.4rem; font: 0.8125rem var(--font-sans); cursor: pointer }
label input { align-self: center; margin: 0 }

.title { font: 1.1875rem var(--serif) }
.about { color: var(--quiet); font: 1rem/1.25 var(--serif) }

/* Below the sheet of a phone, the strip can grow to give a finger room. */
@media (max-width: 60rem) {
  label { padding-block: 0.5rem }
}
