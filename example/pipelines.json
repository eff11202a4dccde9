{
  "pipelines": [
    {
      "name": "storefront",
      "jobs": [
        {"name": "build", "minutes": 6, "produces": ["shop.tar"]},
        {"name": "lint", "minutes": 2},
        {"name": "licenses", "minutes": 18},
        {"name": "checkout-test", "minutes": 20, "needs": ["build"], "exclusive": ["staging"]},
        {"name": "load-test", "minutes": 22, "needs": ["build"], "exclusive": ["staging"]},
        {"name": "deploy", "minutes": 9, "needs": ["sign-off"], "files_from": ["build"],
         "exclusive": ["production"]},
        {"name": "load-report", "minutes": 3, "needs": ["load-test"]}
      ],
      "approvals": [
        {"name": "sign-off", "minutes": 15, "needs": ["checkout-test", "lint"]}
      ]
    }
  ]
}
