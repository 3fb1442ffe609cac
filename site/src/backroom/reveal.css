.stage { --bottle-height: 10em; --caption-height: 7.5em; padding: 2rem 1rem 0.75rem; border-radius: 14px; overflow: hidden }
.script { font: italic 1.35rem/1.35 var(--serif); text-align: center; overflow-wrap: anywhere }

.voter { display: flex; flex-wrap: wrap; gap: 0.35rem; align-items: center; margin-block: -0.2rem }
.voter span { flex: 1 1 6rem; overflow-wrap: anywhere }
.voter button { min-height: 2.5rem; border: 1px solid var(--input); font-weight: 700 }
.voter button[aria-pressed="true"] { border-color: transparent; color: #fff; opacity: 1 }

@media (max-width: 36rem) {
  .stage { padding-inline: 0.25rem; font-size: 0.8rem }
}
