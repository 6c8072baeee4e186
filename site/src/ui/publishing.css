.publishing {
  display: flex;
  flex-wrap: wrap;
  align-items: center;
  justify-content: space-between;
  gap: 0.4rem 1rem;
  padding: 0.35rem 0.4rem 0.35rem 0.8rem;
  border: 1px dashed var(--input);
  border-radius: 8px;
}

.published { border: 1px solid color-mix(in srgb, var(--moonlight) 45%, var(--border)); }

@media print {
  .publishing { padding: 0; border: 0; }
  .buttons { display: none; }
}
