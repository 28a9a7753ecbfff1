.working { display: block }
.working div {
  display: flex;
  justify-content: space-between;
  gap: 1rem;
  padding-block: 0.6rem;
  border-bottom: 1px solid var(--border);
}
.working dt { margin: 0; font-weight: normal; color: var(--muted-foreground) }
.working dd { margin: 0; font-weight: 600; text-align: end }
