.questions { display: grid; gap: 0.75rem; margin: 0; padding: 0; list-style: none }

.questions a {
  display: flex;
  flex-wrap: wrap;
  gap: 0.5rem;
  align-items: center;
  padding: 1rem 1.25rem;
  color: inherit;
  text-decoration: none;
}

.questions a:hover { border-color: var(--primary) }
.questions div { display: grid; flex: 1 1 20rem; gap: 0.15rem; overflow-wrap: anywhere }
.news { box-shadow: inset 3px 0 var(--primary) }
