.favor-badge {
  display: inline-grid;
  place-items: center;
  flex: none;
  width: 1.6em;
  height: 1.6em;
  border: 1px solid;
  border-radius: 50%;
  color: var(--ink);
  vertical-align: middle;
}

.badge-band { background: var(--gold) }
.badge-hush_up { background: var(--hush); color: #fff }
.badge-private_poll { background: #ddd4f7 }
