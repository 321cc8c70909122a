.large { --card-width: 236px }
.note { margin: 2px 0 4px; font-size: 0.85rem; line-height: 1.35; color: #4d4536 }

@media (width >= 960px) {
  .large { gap: 20px; padding-block: 1.5rem }
}
