.bags {
  display: grid;
  grid-template-columns: repeat(auto-fill, minmax(9rem, 1fr));
  gap: 1.25rem 0.5rem;
  margin: 0;
  padding: 0;
}

.bags li { display: flex; flex-direction: column; align-items: center; margin: 0; text-align: center }
.bag { height: 9rem; margin-bottom: 0.4rem }
.bag-name { font: 600 1.05rem/1.25 var(--serif); overflow-wrap: anywhere }
.bags small { text-wrap: balance; overflow-wrap: anywhere }
