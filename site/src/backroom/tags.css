.sheet-of-tags { width: 48rem }
.tags { display: grid; grid-template-columns: repeat(auto-fill, minmax(6.5rem, 1fr)); margin: 1rem 0 0; padding: 0 }

.tags li {
  display: grid;
  justify-items: center;
  margin: 0 -1px -1px 0;
  padding: 0.7rem 0.3rem;
  border: 1px dashed var(--input);
  font-size: 1.3rem;
  text-align: center;
  overflow-wrap: anywhere;
  break-inside: avoid;
}
