.unsaved { position: sticky; bottom: 0; z-index: 5; border-radius: 0; background: #9b1c1c; color: #fff; font-weight: 600 }

@media print {
  .unsaved { display: none }
}
