.fields { display: flex; flex-wrap: wrap; align-items: baseline; gap: 0.4rem 1.25rem }

input, select {
  width: auto;
  max-width: 12rem;
  height: auto;
  min-height: 0;
  padding-block: 0.1rem;
  padding-left: 0;
  border: 0;
  border-bottom: 1px solid var(--hairline);
  border-radius: 0;
  background-color: var(--background);
  box-shadow: none;
}
input { min-width: 10rem; max-width: 100%; field-sizing: content }
input:focus { border-color: var(--ink); outline: none }

.title { font: 1.1875rem var(--serif) }
.about { color: var(--quiet); font: 1rem/1.25 var(--serif) }
